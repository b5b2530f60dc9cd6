// Being away after a missed turn, and coming back.
import server/scenarios { close }
import ../main { with_server }
import ./client { await, away_line, receive, score_of, seat, send, skip_unread, start }
import ./drawings { Drawing, drawings, faces, spot_name, true_face, wrong_face }

test "someone who has walked away sits out the next round" with scenarios {
  with_server(turn_time: 2s, () => {
    seat(["ann", "bob"])
    lists = start(["ann", "bob"])
    _ = await("ann", "name {wrong_face(lists, 0).title}\n", "Type start for another round.")
    skip_unread(["bob"])
    dealt = send("ann", "who\nstart\n")
    expect dealt.contains("Round 2. The order is ann. ")
    expect dealt.starts_with("In room main: ann, bob (away).\n")

    screen = receive("bob")
    expect drawings(screen).map(it => it.title) == ["THE WALL"]
    expect screen.ends_with("Waiting for ann to wipe.\n{away_line}")

    // Alone, she can't tell which face is wrong. Either way, the round ends at once.
    ending = send("ann", "name {faces(dealt)[0].title}\n")
    expect ending.ends_with("Type start for another round.\n")
    expect score_of("ann")
      == if ending.contains("and wins!") {
        ["ann 2 1 0 0 0", "bob 1 0 0 0 0"]
      } else {
        ["bob 1 0 0 0 0", "ann 2 0 0 0 0"]
      }

    skip_unread(["bob"])
    expect send("bob", "start\n").contains("Round 3. The order is bob, ann.")
  })
}

test "someone who is away keeps their place in line, and comes back by saying so" with scenarios {
  with_server(turn_time: 2s, () => {
    players: List<Str> = ["ann", "bob", "cy"]
    seat(players)
    truth = true_face(start(players))
    _ = await("ann", "wipe a1\n", "bob ran out of time.")
    _ = await("cy", "wipe b1\n", "cy uncovered B1.")
    _ = await("ann", "name {truth.title}\n", "and wins!")
    expect await("bob", "", "and wins!").text.ends_with("for another round.\n{away_line}")
    skip_unread(players)

    dealt = [send("ann", "start\n"), await("cy", "", "Your turn.").text]
    expect dealt[0].contains("Round 2. The order is cy, ann. ")
    expect send("ann", "who\n") == "In room main: bob (away), cy, ann (1 win).\n"
    _ = await("bob", "", away_line)
    expect send("bob", "look\n").ends_with("Waiting for cy to wipe.\n{away_line}")
    expect send("bob", "score\n\n").starts_with("Player")
    for line in ["wipe a1", "name ada", "start"] {
      expect send("bob", "{line}\n").starts_with("! ")
    }

    expect send("bob", "who\n") == "In room main: bob (away), cy, ann (1 win).\n"

    expect send("bob", "back\n") == "bob is back.\n"
    expect send("bob", "back\n") == "! You aren't away.\n"
    for player in ["ann", "cy"] {
      expect send(player, "who\n") == "bob is back.\nIn room main: bob, cy, ann (1 win).\n"
    }

    screen = send("bob", "look\n")
    expect faces(screen) == [] and screen.ends_with("You'll be dealt into the next round.\n")
    expect send("cy", "name {true_face(dealt.map(it => faces(it))).title}\n").contains("and wins!")
    expect send("cy", "review bob\n") == "! Nobody of that name was dealt into the round.\n"
    expect send("cy", "start\n").contains("Round 3. The order is bob, ann, cy. ")
  })
}

// bob misses his first turn, and now has his second. Returns the true face.
fn miss_a_turn() -> Drawing {
  seat(["ann", "bob"])
  truth = true_face(start(["ann", "bob"]))
  _ = await("ann", "wipe a1\n", "bob ran out of time.")
  expect send("ann", "wipe b1\n").contains("ann uncovered B1.")
  expect send("ann", "who\n") == "In room main: ann, bob (away).\n"
  expect await("bob", "", "uncovered B1.").text.ends_with("You have 8 faces left.\n{away_line}")
  truth
}

test "a wipe in time brings a player back" with scenarios {
  with_server(turn_time: 2s, () => {
    truth = miss_a_turn()
    screen = send("bob", "wipe g10\n")
    expect screen.contains("bob uncovered G10.") and not screen.contains("away")
    expect send("bob", "who\n") == "In room main: ann, bob.\n"
    expect send("ann", "name {truth.title}\nstart\n").contains("Round 2. The order is bob, ann. ")
  })
}

test "coming back doesn't make up for a missed turn" with scenarios {
  with_server(turn_time: 2s, () => {
    _ = miss_a_turn()
    expect send("bob", "back\n") == "bob is back.\n"
    expect await("bob", "", "\n").text
      == "bob ran out of time again, and is out.\n"
        + "Waiting for ann to wipe. You're out of this round.\n{away_line}"
    expect send("bob", "who\n") == "In room main: ann, bob (away).\n"
  })
}

test "a wrong name brings a player back, but one that's refused doesn't" with scenarios {
  with_server(turn_time: 2s, () => {
    seat(["ann", "bob"])
    lists = start(["ann", "bob"])
    truth = true_face(lists)
    spot = List
        .filled_by(70, i => i)
        .find_where(i => 1 < lists[1].count(face => face.tile(i) == truth.tile(i)) < 8)
      else panic("no tile crosses off just some of bob's wrong faces")
    gone = lists[1].filter(face => face.tile(spot) != truth.tile(spot))
    left = [lists[0], lists[1].filter(face => not gone.has(face))]

    _ = send("ann", "wipe {spot_name(spot)}\n")
    _ = await("bob", "", "bob ran out of time.")
    expect send("bob", "name {gone[0].title}\n") == "! That face is already crossed off.\n"
    expect send("bob", "who\n") == "In room main: ann, bob (away).\n"
    expect send("bob", "name {wrong_face(left, 1).title}\n")
      == "bob named the wrong face, and is out.\n"
        + "Waiting for ann to wipe. You're out of this round.\n"
    expect send("bob", "who\n") == "In room main: ann, bob.\n"
    expect send("ann", "name {truth.title}\nstart\n").contains("Round 2. The order is bob, ann. ")
  })
}

test "someone who is away keeps their seat in a full room, and starts afresh if they rejoin"
    with scenarios {
  with_server(turn_time: 2s, () => {
    players: List<Str> = ["ann", "bob", "cy", "di", "ed"]
    seat(players)
    truth = true_face(start(players))
    _ = await("bob", "", "ann ran out of time.")
    _ = send("bob", "name {truth.title}\n")
    _ = send("ann", "bot easy\n")
    expect send("ann", "who\n")
      == "In room main: ann (away), bob (1 win), cy, di, ed, bot1 (easy).\n"

    seat(["flo"])
    expect receive("ann") == "bot1 left.\nflo joined.\n"
    expect send("gus", "join gus\n")
      .ends_with("\n! That room is full. Open another, with join NAME ROOM.\n")

    expect send("ann", "quit\n") == "Bye.\n"
    close("ann")
    expect send("ann", "join ann\n")
      .contains("\nWelcome, ann. In room main: bob (1 win), cy, di, ed, flo, ann.\n")
  })
}
