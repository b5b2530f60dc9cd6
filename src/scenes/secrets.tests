// What must not reach a connection during a round.
import server/scenarios
import ../main { with_server }
import ./client { seat, send, start }
import ./drawings { Drawing, Spot, drawings, faces, spot_name }

type Person = ann | bob | cy | watcher
type Player = Int where 0 <= it < 3
type Pick = Int where 0 <= it < 8
type Move = wipe(Spot) | name(list: Player, Pick)
type Moves = List<(Person, Move)> where it.size <= 8

// Faces are known by their tiles here, so one that's drawn under another title is caught too.
fn expect_nothing_private(screen: Str, own: [Drawing], everyones: [Drawing], wiped: [Int]) {
  for drawing in drawings(screen) {
    if drawing.title != "THE WALL" {
      expect own.has(drawing)
      continue
    }

    for spot in 0..70 { expect drawing.depth(spot) > 0 or wiped.has(spot) }
  }

  words = screen.replace(".", " ").replace(",", " ").lower_ascii()
  for face in everyones {
    if words.words().has(face.title.lower_ascii()) { expect own.has(face) }
  }
}

test "during a round, no connection is sent a hidden tile or a face that isn't on its list" (
  moves: Moves,
) with scenarios {
  with_server(() => {
    players: List<Str> = ["ann", "bob", "cy"]
    seat(players)
    lists = start(players) + [List<Drawing>()]
    everyones = lists.flat_map(list => list)
    expect_nothing_private(send("watcher", "join watcher\n"), [], everyones, [])

    var wiped = List<Int>()
    for (mover, move) in [(Person.ann, Move.wipe(23))] + moves {
      reply = send(mover.name, match move {
        :wipe(spot) => "wipe {spot_name(spot)}\n"
        :name(list, pick) => "name {lists[list][pick].title}\n"
      })

      if reply.contains("Type start for another round.") { return }
      if move is :wipe(spot) and not reply.starts_with("!") { wiped.push(spot) }

      for at, person in Person.all {
        screen = send(person.name, "who\nback\nscore\nlook\nreview\nreview ann\nstart\nhelp\n")
        expect faces(screen).is_empty() == (person == :watcher)
        expect_nothing_private(screen, lists[at], everyones, wiped)
      }

      expect_nothing_private(reply, lists[Int(mover)], everyones, wiped)
    }
  })
}
