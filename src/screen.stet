// Puts a room and its round into words and pictures for one person. `seat` is none for someone
// who's watching.
import ./gallery { Face }
import ./grid { Spot }
import ./picture { Panel }
import ./round { Refusal, Round, Seat }
import ./strategy { Skill }
import ./wall { Path }

const line_width = 80

// `latest` is none until the room's first round.
pub fn look(latest: Round?, seat: Seat?, is_away: Bool) -> Text {
  game = latest else return "Type start when everyone is here.\n"
  board(game, seat) + prompt(game, seat, is_away)
}

// The wall comes last, so that it stays in sight on a short terminal.
pub fn board(game: Round, seat: Seat?) -> Text {
  wall_panel = picture.of_wall(game.wall)
  if game.ending() is some(ending) {
    return picture.arrange([face_panel(ending.truth), wall_panel])
  }

  view = game.view(seat else return picture.arrange([wall_panel]))

  picture.arrange(view.remaining.map(face_panel) + [wall_panel])
    + list_crossed_off(view.crossed_off.map(face => why_crossed_off(game, face)))
}

fn why_crossed_off(game: Round, face: Face) -> Text {
  crossing(face, game.crossed_off_by(face) else panic("a tile crossed this face off"))
}

// As in "Opal by C4".
pub fn crossing(face: Face, tile: Spot) -> Text { "{face.name} by {grid.spot_name(tile)}" }

pub fn list_crossed_off(crossings: [Text]) -> Text {
  if crossings.is_empty() { return "" }
  lines = crossings.chunks(4).map(line => line.join(", "))
  "Crossed off: {lines.join(",\n             ")}.\n"
}

pub fn face_panel(face: Face) -> Panel { picture.of_portrait(face.name, face.portrait) }

// One line on what happens next, and another for someone who is away.
pub fn prompt(game: Round, seat: Seat?, is_away: Bool) -> Text {
  reminder = if is_away { "You're away. Type back to be dealt in.\n" } else { "" }
  next_step(game, seat, is_away) + reminder
}

fn next_step(game: Round, seat: Seat?, is_away: Bool) -> Text {
  :turn(wiper) = game.phase else return "Type start for another round.\n"
  waiting = "Waiting for {game.player_name(wiper)} to wipe."
  promise = if is_away { "" } else { " You'll be dealt into the next round." }
  own = seat else return "{waiting}{promise}\n"
  if not game.is_playing(own) { return "{waiting} You're out of this round.\n" }

  "{if own == wiper { "Your turn." } else { waiting[..] }} {faces_left(game.view(own).remaining)}\n"
}

fn faces_left(faces: [Face]) -> Text {
  if faces is [only] { "Only {only.name} is left!" } else { "You have {faces.size} faces left." }
}

// `labels` has the newcomer too.
pub fn welcome(name: Str, room: Str, labels: [Text], latest: Round?) -> Text {
  hint = if labels.size == 1 { "For a rival, type bot easy or bot sharp.\n" } else { "" }
  roll_call(room, labels, greeting: "Welcome, {name}. ") + hint + look(latest, none, is_away: false)
}

pub fn roll_call(room: Str, labels: [Text], greeting: Str = "") -> Text {
  list_players("{greeting}In room {room}:", labels, ".")
}

// As in "ann", or "bot1 (easy, 2 wins)".
pub fn label(name: Str, skill: Skill?, is_away: Bool, wins: Int) -> Text {
  var details = List<Text>()
  if skill is some(level) { details.push(level.name) }
  if is_away { details.push("away") }
  if wins > 0 { details.push(wins.with_noun("win", "wins")) }
  if details.is_empty() { name } else { "{name} ({details.join(", ")})" }
}

pub fn opening(number: Int, order: [Text], turn_time: Duration) -> Text {
  list_players("Round {number}. The order is", order, ". A turn lasts {turn_time}.")
    + "Wipe where your faces differ, as in wipe C4 C5 D5. To guess, type name FACE.\n"
}

// Puts the players between `lead` and `tail`, and wraps only between one player and the next.
fn list_players(lead: Str, players: [Text], tail: Str) -> Text {
  var text = "", line: Text = lead
  for at, player in players {
    item = player + if at < players.size - 1 { "," } else { tail }
    if at > 0 and line.size + 1 + item.size > line_width {
      text.add("{line}\n")
      line = item
    } else {
      line.add(" {item}")
    }
  }

  "{text}{line}\n"
}

pub fn join_news(name: Str) -> Text { "{name} joined.\n" }

pub fn leave_news(name: Str) -> Text { "{name} left.\n" }

pub fn back_news(name: Str) -> Text { "{name} is back.\n" }

// As in "ann uncovered C4 C5 and smeared D5."
pub fn wipe_news(wiper: Str, path: Path, reach: Size) -> Text {
  tiles = path.spots.map(spot => grid.spot_name(spot))
  smear = if reach == tiles.size { "" } else { " and smeared {tiles[reach..].join(" ")}" }
  "{wiper} uncovered {tiles[..reach].join(" ")}{smear}.\n"
}

// Rivals aren't told which wrong face was named, since it's part of a private shortlist.
pub fn wrong_name_news(name: Str) -> Text { "{name} named the wrong face, and is out.\n" }

pub fn missed_turn_news(game: Round, seat: Seat) -> Text {
  penalty = if game.is_playing(seat) { "" } else { " again, and is out" }
  "{game.player_name(seat)} ran out of time{penalty}.\n"
}

pub fn outcome(game: Round) -> Text {
  face = (game.ending() else panic("the round is over")).truth.name
  :won(winner) = game.phase else return "Nobody is left in the round. It was {face}.\n"
  "{game.player_name(winner)} named {face}, and wins!\n"
}

pub table explain(refusal: Refusal) -> Str {
  :round_over    => "No round is under way. Type start to deal one."
  :out_of_round  => "You aren't in this round."
  :not_your_turn => "It isn't your turn to wipe."
  :nothing_new   => "The sponge has to uncover a tile that hasn't been shown yet."
  :not_on_list   => "No face on your shortlist has that name."
  :crossed_off   => "That face is already crossed off."
}
