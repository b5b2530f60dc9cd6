// Puts a round into words and pictures for one person. `seat` is none for someone who's watching.
import ./gallery { Face }
import ./grid
import ./picture { Panel }
import ./round { Round, Seat }
import ./wall { Wall }

// The wall comes last, so that it stays in sight on a short terminal.
pub fn board(game: Round, seat: Seat?) -> Text {
  wall_panel = picture.of_wall(game.wall)
  view = game.view(seat else return picture.arrange([wall_panel]))

  var text = picture.arrange(view.remaining.map(face_panel) + [wall_panel])
  if not view.crossed_off.is_empty() {
    reasons = view.crossed_off.map(face => why_crossed_off(game.wall, face))
    text.add("Crossed off: {reasons.join(", ")}.\n")
  }

  text
}

fn face_panel(face: Face) -> Panel { picture.of_portrait(face.name, face.portrait) }

fn why_crossed_off(mosaic: Wall, face: Face) -> Text {
  spot = mosaic.contradiction(face.portrait) else panic("a tile crossed this face off")
  "{face.name} by {grid.spot_name(spot)}"
}

// One line on what happens next.
pub fn prompt(game: Round, seat: Seat?) -> Text {
  :turn(wiper) = game.phase else return "Type start for another round.\n"
  waiting = "Waiting for {game.player_name(wiper)} to wipe."
  own = seat else return "{waiting} You'll be dealt into the next round.\n"
  if not game.is_playing(own) { return "{waiting} You're out of this round.\n" }

  "{if own == wiper { "Your turn." } else { waiting[..] }} {faces_left(game.view(own).remaining)}\n"
}

fn faces_left(faces: [Face]) -> Text { "You have {faces.size.with_noun("face", "faces")} left." }
