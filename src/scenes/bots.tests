// Seating bots, making way for people, and how bots play.
import tasks
import server/scenarios { checkpoint, wait }
import ../main { with_server }
import ./client { await, receive, seat, send, skip_unread, start }
import ./drawings { faces, first_difference, spot_name, true_face }

test "bots are seated under the lowest free name, and dismissed" with scenarios {
  with_server(() => {
    expect send("ann", "bot easy\ndismiss bot1\n").count("! Take a seat first") == 2
    expect send("ann", "join ann\n").contains("For a rival, type bot easy or bot sharp.\n")
    expect send("ann", "bot easy\nbot sharp\n") == "bot1 joined.\nbot2 joined.\n"
    expect send("ann", "who\n") == "In room main: ann, bot1 (easy), bot2 (sharp).\n"
    expect send("ann", "dismiss bot1\nbot sharp\n") == "bot1 left.\nbot1 joined.\n"
    for line in ["bot", "bot hard"] {
      expect send("ann", "{line}\n") == "! Type bot easy, or bot sharp.\n"
    }

    for name in ["ann", "bot3"] {
      expect send("ann", "dismiss {name}\n") == "! No bot in this room has that name.\n"
    }

    expect send("bob", "join bot1\n").ends_with("! Someone in that room has that name.\n")
    expect send("ann", "who\n") == "In room main: ann, bot2 (sharp), bot1 (sharp).\n"
    expect not send("bob", "join bob\n").contains("For a rival")
    expect send("bob", "dismiss bot2\n") == "bot2 left.\n"
    expect receive("ann") == "bob joined.\nbot2 left.\n"
  })
}

test "a person called bot1 isn't a bot, and long names still fit beside one" with scenarios {
  with_server(() => {
    seat(["bot1"])
    expect send("bot1", "bot easy\n") == "bot2 joined.\n"
    expect send("bot1", "dismiss bot1\n") == "! No bot in this room has that name.\n"

    var screens = ""
    for letter in ["a", "b", "c", "d"] { screens.add(send(letter, "join {letter.repeat(12)}\n")) }
    screens.add(send("d", "who\nstart\n"))
    expect screens.count("In room main: bot1, bot2 (easy), aaaaaaaaaaaa") == 5
    expect screens.contains("Round 1. The order is bot1, bot2, aaaaaaaaaaaa")
    expect screens.lines().all(line => line.char_count() <= 80)
  })
}

test "a bot that's seated during a round watches it, and can't be dismissed yet" with scenarios {
  with_server(() => {
    seat(["ann", "bob"])
    truth = true_face(start(["ann", "bob"]))
    expect send("ann", "bot sharp\n") == "bot1 joined.\n"
    expect send("ann", "dismiss bot1\n") == "! A bot can't be dismissed during a round.\n"
    wait(1m)
    expect receive("bob") == "bot1 joined.\n"
    _ = send("ann", "name {truth.title}\n")
    expect send("ann", "review bot1\n") == "! Nobody of that name was dealt into the round.\n"
    expect send("ann", "start\n").contains("The order is bob, bot1, ann.")
  })
}

test "a room closes with its last person, bots and all" with scenarios {
  with_server(() => {
    seat(["ann"])
    _ = send("ann", "bot easy\nbot sharp\nstart\nquit\n")
    expect send("cy", "join cy\n").ends_with("""
      Welcome, cy. In room main: cy.
      For a rival, type bot easy or bot sharp.
      Type start when everyone is here.

      """)
    wait(5m)
    expect receive("cy") == ""
  })
}

test "a person takes the newest bot's place in a full room, even during its turn" with scenarios {
  with_server(() => {
    seat(["ann"])
    expect send("ann", "bot easy\n".repeat(6)).ends_with("bot5 joined.\n! This room is full.\n")
    _ = send("ann", "start\nwipe a1\n")
    expect send("bob", "join ann\n").ends_with("! Someone in that room has that name.\n")
    expect send("ann", "who\n").count("(easy)") == 5

    _ = await("ann", "", "Waiting for bot5 to wipe.")
    screen = send("bob", "join bob\n")
    expect faces(screen).is_empty() and screen.ends_with("You'll be dealt into the next round.\n")
    news = receive("ann").lines()
    expect news is ["bot5 left.", prompt, "bob joined."] and prompt.starts_with("Your turn.")

    rest = await("ann", "", "Type start for another round.", timeout: 10m).text
    expect not rest.contains("bot5 named") and not rest.contains("bot5 uncovered")
    expect faces(send("ann", "review bot5\n")).size == 8
    expect send("ann", "review bob\n") == "! Nobody of that name was dealt into the round.\n"
  })
}

test "the newest bot makes way, whatever its name or its place in line" with scenarios {
  with_server(() => {
    seat(["ann"])
    _ = send("ann", "bot sharp\n".repeat(5) + "dismiss bot2\nbot sharp\n")
    for _ in 0..2 { _ = await("ann", "start\n", "and wins!", timeout: 10m) }
    expect send("ann", "who\n").contains(", ann.")
    seat(["bob"])
    expect receive("ann") == "bot2 left.\nbob joined.\n"
    seat(["cy"])
    expect receive("ann") == "bot5 left.\ncy joined.\n"
  })
}

test "of eight who each join and seat bots at once, six people get a seat" with scenarios {
  with_server(() => {
    replies = simulate(
      only: [],
      () => tasks.map_index(8, i => send("p{i}", "join p{i}\nbot easy\nbot sharp\n")),
    )
    expect replies.count(reply => reply.contains("Welcome")) == 6
    expect replies.count(reply => reply.contains("That room is full")) == 2
  })
}

test "an easy bot wipes where its faces first differ, three seconds into its turn" with scenarios {
  with_server(() => {
    seat(["ann", "bob"])  // bob is only there to tell which face is true.
    _ = send("ann", "bot easy\n")
    truth = true_face(start(["ann", "bob"]))
    _ = send("bob", "quit\n")
    skip_unread(["ann"])
    began = checkpoint().at
    _ = send("ann", "wipe a1\n")
    move = await("ann", "", "Your turn.")
    expect 3000 <= move.at - began <= 4000
    expect send("ann", "dismiss bot1\n") == "! A bot can't be dismissed during a round.\n"
    expect send("ann", "review bot1\n") == "! There's a review once a round is over.\n"

    _ = send("ann", "name {truth.title}\n")
    held = faces(send("ann", "review bot1\n"))
    expect held.has(truth)
    spot = first_difference(held.filter(face => face.tile(0) == truth.tile(0)))
    expect held.size == 8 and move.text.contains("\nbot1 uncovered {spot_name(spot)}.\n")
    expect send("ann", "review cy\n").starts_with("! ")

    began_again = checkpoint().at
    expect send("ann", "start\n").contains("Round 2. The order is bot1, ann.")
    expect 3000 <= await("ann", "", "bot1 uncovered").at - began_again <= 4000
  })
}

test "the turn clock never runs out on a bot, which plays on when every person is out"
    with scenarios {
  with_server(turn_time: 1s, () => {
    seat(["ann"])
    began = checkpoint().at
    _ = send("ann", "bot easy\nstart\n")
    var last = await("ann", "", "ann ran out of time again, and is out.\n")
    expect last.text.count("ran out of time") == 2 and last.text.count("bot1 uncovered") == 1
    for wipes in 2..7 {
      next = await("ann", "", "You're out of this round.\n")
      expect next.text.count("bot1 uncovered") == 1 and not next.text.contains("ran out of time")
      expect next.at - began >= 2 * 1000 + wipes * 3000 and next.at - last.at <= 4000
      last = next
    }
  })
}

test "a bot wins at its own pace after the wipe that leaves it one face" with scenarios {
  (skill, delay) = each(("easy", 20_000), ("sharp", 5000))
  with_server(turn_time: 1s, () => {
    seat(["ann"])
    _ = send("ann", "bot {skill}\n")
    for wins in ["1 win", "2 wins"] {
      var earliest = checkpoint().at, wipes = List<(Int, Int)>()
      var heard = await("ann", "start\n", "\n")
      while not heard.text.contains("and wins!") {
        if heard.text.contains("bot1 uncovered") {
          earliest += 3000
          wipes.push((earliest, heard.at))
        }

        if heard.text.contains("ann ran out of time") { earliest += 1000 }
        heard = await("ann", "", "\n")
      }

      expect heard.text.contains("bot1 named ") and heard.text.contains("bot1 ({skill}, {wins})")
      rows = heard.text.lines().filter(line => line.contains(" bot1 ") and line.ends_with(" left"))
      sure = rows.find_where(row => row.ends_with(", 1 left")) else panic("the bot guessed")
      (sure_from, sure_by) = wipes[sure]
      expect sure_from + delay <= heard.at <= sure_by + delay + 1000
    }
  })
}
