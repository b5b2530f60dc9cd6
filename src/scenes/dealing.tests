// Starting a round: what each player is dealt, and who wipes first.
import tasks
import server/scenarios { close }
import ../main { with_server }
import ./client { receive, seat, send, skip_unread, start }
import ./drawings { Drawing, drawings, faces, true_face }

test "each player is dealt eight faces of their own, and a wall that's all grout" with scenarios {
  with_server(() => {
    seat(["ann", "bob"])
    shortlists = start(["ann", "bob"])
    expect shortlists.map(list => Set.of(list.map(face => face.rows)).size) == [8, 8]

    screen = send("bob", "look\n")
    expect faces(screen) == shortlists[1]
    wall = drawings(screen)[8]
    for spot in 0..70 { expect wall.tile(spot) is "░1░" | "▒2▒" | "▓3▓" }
    expect screen.ends_with("Waiting for ann to wipe. You have 8 faces left.\n")
    for face in shortlists[0] {
      expect screen.words().has(face.title) == (face == true_face(shortlists))
    }

    expect send("bob", "start\n") == "! A round is already under way.\n"
  })
}

test "no round repeats another's faces or wall, in the same room or in the next" with scenarios {
  with_server(() => {
    var seen = List<Drawing>()
    for room in ["main", "attic"] {
      _ = send(room, "join ann {room}\n")
      for _ in 0..3 {
        dealt = drawings(send(room, "start\n"))
        expect dealt.size == 9 and not dealt.any(drawing => seen.has(drawing))
        seen.extend(dealt)
        _ = send(room, "name {dealt[0].title}\n")
      }
    }
  })
}

test "players who start at once get one round" with scenarios {
  with_server(() => {
    players: List<Str> = ["ann", "bob", "cy"]
    seat(players)
    screens = simulate(only: [], () => tasks.map(players, player => send(player, "start\n")))
    expect screens.map(screen => faces(screen).size) == [8, 8, 8]
    expect screens.count(screen => screen.contains("already under way")) == 2
  })
}

// Plays a round to its end, and returns the order of turns that it was announced with.
fn play_round(players: [Str]) -> Text {
  skip_unread(players)
  screens = [send(players[0], "start\n"), receive(players[1])]
  _ = send(players[0], "name {true_face(screens.map(screen => faces(screen))).title}\n")
  order = screens[0].cut_text("The order is ").1 else panic("no round was dealt")
  order.cut('.').0
}

test "the first wipe moves along by one when someone has joined" with scenarios {
  with_server(() => {
    seat(["ann", "bob"])
    expect play_round(["ann", "bob"]) == "ann, bob"
    expect play_round(["ann", "bob"]) == "bob, ann"
    expect play_round(["ann", "bob"]) == "ann, bob"
    seat(["cy"])
    expect play_round(["ann", "bob", "cy"]) == "bob, cy, ann"
  })
}

test "the first wipe moves along by one when someone has left" with scenarios {
  with_server(() => {
    seat(["ann", "bob", "cy"])
    expect play_round(["ann", "bob", "cy"]) == "ann, bob, cy"
    close("ann")
    expect play_round(["bob", "cy"]) == "bob, cy"
  })
}
