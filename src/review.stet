// Tells the story of a finished round: how much each wipe helped each player, and what each held.
import unicode
import ./gallery { shortlist_size }
import ./picture
import ./round { Ending, Help, Player, Wipe }
import ./screen

pub fn text(ending: Ending) -> Text {
  var story = "\nREVIEW\n"
  for at, wipe in ending.wipes { story.add("{at + 1}. {describe_wipe(ending.players, wipe)}") }
  if ending.wipes.is_empty() { story.add("Nobody wiped.\n") } else { story.add(totals(ending)) }

  for player in ending.players {
    if player.standing is :named_wrong(face) { story.add("{player.name} wrongly named {face}.\n") }
  }

  story
}

fn describe_wipe(players: [Player], wipe: Wipe) -> Text {
  rows = List.filled_by(players.size, seat => help_row(players[seat].name, wipe.help[seat]))
  heading = screen.wipe_news(players[wipe.seat].name, wipe.path, wipe.reach)
  heading + unicode.format_table(rows, [])
}

// The bar has an o for each face that remained, and an x for each that this wipe crossed off.
fn help_row(name: Str, help: Help?) -> List<Text> {
  Help { before, after } = help else return ["     {name}", "was out"]
  bar = "o".repeat(after) + "x".repeat(before - after) + ".".repeat(shortlist_size - before)
  amount = if before == after { "no help" } else { "{before - after} crossed off" }
  ["     {name}", bar, "{amount}, {after} left"]
}

fn totals(ending: Ending) -> Text {
  var rows: List<List<Text>> = [["Faces crossed off by", "for themselves", "for rivals"]]
  for seat, player in ending.players {
    tally = ending.tally(seat)
    rows.push(["     {player.name}", "{tally.for_themselves}", "{tally.for_rivals}"])
  }

  "\n" + unicode.format_table(rows, [:left, :right, :right])
}

// All the faces that one player held, and what became of each.
pub fn shortlist(ending: Ending, player: Player) -> Text {
  var crossings = List<Text>(), remaining = List<Text>()
  for face in player.shortlist {
    match round.crossing_tile(ending.wipes, face, ending.truth) {
      some(spot) => crossings.push(screen.crossing(face, spot))
      none => remaining.push(face.name)
    }
  }

  picture.arrange(player.shortlist.map(screen.face_panel))
    + "{player.name} held these faces. The true one was {ending.truth.name}.\n"
    + screen.list_crossed_off(crossings)
    + "Left at the end: {remaining.join(", ")}.\n"
}
