// These tests run the real main on a simulated network and clock.
import tasks
import server/scenarios { checkpoint, close, send_sigterm, wait, write_bytes }
import ./scenes/client {
  await, away_line, caveat, receive, score_of, seat, send, skip_unread, start,
}
import ./scenes/drawings {
  Drawing, Spot, drawings, faces, first_difference, spot_name, true_face, wrong_face,
}

// Without a `turn_time`, the server uses its own default.
pub fn with_server(turn_time: Duration? = none, scene: fn()) {
  var settings: List<Text> = ["--listen", "127.0.0.1:8090"]
  if turn_time is some(time) { settings.extend(["--turn-time", "{time}"]) }
  scenarios.run(main, settings: settings, scene)
}

test "players in a room see each other come and go, and other rooms don't" with scenarios {
  with_server(() => {
    expect receive("ann").starts_with("FACES UNDER THE GROUT\n")
    expect send("ann", "who\n") == "! Take a seat first, with join NAME.\n"
    seat(["ann"])
    expect send("cy", "join cy attic\r\n").contains("In room attic: cy")
    expect send("bob", "join Ann\n").ends_with("! Someone in that room has that name.\n")
    expect send("bob", "join bob\n").contains("In room main: ann, bob")
    expect receive("ann") == "bob joined.\n"
    expect send("bob", "join bea\n") == "! You already have a seat.\n"

    close("bob")
    expect receive("ann") == "bob left.\n"
    expect receive("cy") == ""
    expect send("bob", "join bob\n").contains("Welcome, bob.")
  })
}

test "a player who stops reading holds nobody up, and is cut off" with scenarios {
  with_server(() => {
    seat(["ann", "bob", "cy"])
    for _ in 0..60 {
      truth = true_face(start(["ann", "bob"]))
      expect send("ann", "name {truth.title}\n").contains("ann named {truth.title}, and wins!")
      skip_unread(["bob"])
    }

    reply = write_bytes("cy", "", 1s)
    expect reply.is_closed() and reply.bytes().ends_with("\nYou fell too far behind.\n")
    expect send("ann", "who\n").ends_with("In room main: ann (60 wins), bob.\n")
  })
}

test "a typo gets a hint, but an endless line or a browser is cut off" with scenarios {
  with_server(() => {
    seat(["ann"])
    expect send("ann", "woh\n") == "! That isn't a command. Type help for the list.\n"
    expect send("ann", "x".repeat(300)) == "That line is too long. Bye.\n"

    reply = write_bytes("browser", "POST / HTTP/1.1\r\nHost: x\r\n\r\njoin eve\n", 1s)
    expect reply.is_closed() and not reply.bytes().contains("Welcome")
  })
}

test "of eight who join at once, six get a seat" with scenarios {
  with_server(() => {
    replies = simulate(only: [], () => tasks.map_index(8, i => send("p{i}", "join p{i}\n")))
    expect replies.count(reply => reply.contains("Welcome")) == 6
    expect replies.count(reply => reply.contains("That room is full")) == 2
  })
}

test "a silent player loses their seat after half an hour" with scenarios {
  with_server(() => {
    seat(["ann"])
    wait(29m)
    seat(["bob"])
    wait(2m)
    expect receive("bob") == "ann left.\n"
  })
}

test "a player can use all of a turn that's longer than half an hour" with scenarios {
  with_server(turn_time: 1h, () => {
    seat(["ann"])
    expect send("ann", "start\n").contains("A turn lasts 3600s.")
    wait(59m)
    expect receive("ann") == ""
    expect send("ann", "wipe a1\n").contains("ann uncovered A1.")
  })
}

test "a player who waited long for a round isn't cut off before their turn" with scenarios {
  with_server(() => {
    seat(["ann", "bob"])
    wait(29m)
    _ = start(["ann", "bob"])
    wait(100s)
    expect receive("bob") == ""
    _ = send("ann", "wipe a1\n")
    expect send("bob", "wipe b1\n").contains("bob uncovered B1.")
  })
}

test "silent players get both of their turns in full, and only then lose their seats"
    with scenarios {
  everyone: List<Str> = ["ann", "bob", "cy", "di", "ed", "flo"]
  players = everyone[..each(1, 2, 6)]
  turn_time = each(2m, 10m, 45m)
  time_before_deal = each(1s, 29m)
  with_server(turn_time: turn_time, () => {
    seat(players)
    wait(time_before_deal)
    _ = start(players)

    for penalty in ["", " again, and is out"] {
      for player in players {
        wait(turn_time - 30s)
        news = receive(player)
        expect not news.contains("Bye.") and not news.contains("{player} ran out of time")
        wait(31s)
        expect receive(player).contains("{player} ran out of time{penalty}.\n")
      }
    }

    wait(30m)
    expect send("gus", "join gus\n").contains("In room main: gus.")
  })
}

test "half a line can wait out a long turn too" with scenarios {
  with_server(turn_time: 1h, () => {
    seat(["ann"])
    _ = send("ann", "start\nwipe")
    wait(59m)
    expect send("ann", " a1\n").contains("ann uncovered A1.")
  })
}

test "a silent player's 30 minutes start afresh when a round ends" with scenarios {
  with_server(() => {
    seat(["ann", "bob", "cy"])
    wait(29m)
    _ = send("bob", "who\n")
    truth = true_face(start(["ann", "bob"]))
    wait(100s)
    expect receive("bob") == ""
    _ = send("ann", "name {truth.title}\n")
    wait(30m - 5s)
    expect send("ann", "who\n") == "In room main: ann (1 win), bob, cy.\n"
    wait(5s)
    expect receive("ann").lines().sorted() == ["bob left.", "cy left."]
    expect receive("cy").ends_with("You've been silent for too long. Bye.\n")
  })
}

test "a shutdown doesn't wait for an idle player" with scenarios {
  with_server(() => {
    seat(["ann"])
    since = checkpoint()
    send_sigterm()
    expect since.exit_codes() == [0]
    expect checkpoint().at - since.at < 3000
    expect receive("ann") == "The server is shutting down.\n"
  })
}

test "a welcome, the roll call and the opening wrap between players" with scenarios {
  with_server(() => {
    players = ["a", "b", "c", "d", "e"].map(letter => letter.repeat(12))
    seat(players.map(player => player[..]))
    expect send("flo", "join ffffffffffff\n").contains("""
      Welcome, ffffffffffff. In room main: aaaaaaaaaaaa, bbbbbbbbbbbb, cccccccccccc,
      dddddddddddd, eeeeeeeeeeee, ffffffffffff.
      Type start
      """)
    expect send("flo", "who\n") == """
      In room main: aaaaaaaaaaaa, bbbbbbbbbbbb, cccccccccccc, dddddddddddd,
      eeeeeeeeeeee, ffffffffffff.

      """
    expect send("flo", "start\n").contains("""
      Round 1. The order is aaaaaaaaaaaa, bbbbbbbbbbbb, cccccccccccc, dddddddddddd,
      eeeeeeeeeeee, ffffffffffff. A turn lasts 120s.
      Wipe where
      """)
  })
}

test "bots are seated under the lowest free name, and dismissed" with scenarios {
  with_server(() => {
    expect send("ann", "bot easy\ndismiss bot1\n").count("! Take a seat first") == 2
    expect send("ann", "join ann\n").contains("For a rival, type bot easy or bot sharp.\n")
    expect send("ann", "bot easy\nbot sharp\n") == "bot1 joined.\nbot2 joined.\n"
    expect send("ann", "who\n") == "In room main: ann, bot1 (easy), bot2 (sharp).\n"
    expect send("ann", "dismiss bot1\nbot sharp\n") == "bot1 left.\nbot1 joined.\n"
    for line in ["bot", "bot hard"] {
      expect send("ann", "{line}\n") == "! Type bot easy, or bot sharp.\n"
    }

    for name in ["ann", "bot3"] {
      expect send("ann", "dismiss {name}\n") == "! No bot in this room has that name.\n"
    }

    expect send("bob", "join bot1\n").ends_with("! Someone in that room has that name.\n")
    expect send("ann", "who\n") == "In room main: ann, bot2 (sharp), bot1 (sharp).\n"
    expect not send("bob", "join bob\n").contains("For a rival")
    expect send("bob", "dismiss bot2\n") == "bot2 left.\n"
    expect receive("ann") == "bob joined.\nbot2 left.\n"
  })
}

test "a person called bot1 isn't a bot, and long names still fit beside one" with scenarios {
  with_server(() => {
    seat(["bot1"])
    expect send("bot1", "bot easy\n") == "bot2 joined.\n"
    expect send("bot1", "dismiss bot1\n") == "! No bot in this room has that name.\n"

    var screens = ""
    for letter in ["a", "b", "c", "d"] { screens.add(send(letter, "join {letter.repeat(12)}\n")) }
    screens.add(send("d", "who\nstart\n"))
    expect screens.count("In room main: bot1, bot2 (easy), aaaaaaaaaaaa") == 5
    expect screens.contains("Round 1. The order is bot1, bot2, aaaaaaaaaaaa")
    expect screens.lines().all(line => line.char_count() <= 80)
  })
}

test "a bot that's seated during a round watches it, and can't be dismissed yet" with scenarios {
  with_server(() => {
    seat(["ann", "bob"])
    truth = true_face(start(["ann", "bob"]))
    expect send("ann", "bot sharp\n") == "bot1 joined.\n"
    expect send("ann", "dismiss bot1\n") == "! A bot can't be dismissed during a round.\n"
    wait(1m)
    expect receive("bob") == "bot1 joined.\n"
    _ = send("ann", "name {truth.title}\n")
    expect send("ann", "review bot1\n") == "! Nobody of that name was dealt into the round.\n"
    expect send("ann", "start\n").contains("The order is bob, bot1, ann.")
  })
}

test "a room closes with its last person, bots and all" with scenarios {
  with_server(() => {
    seat(["ann"])
    _ = send("ann", "bot easy\nbot sharp\nstart\nquit\n")
    expect send("cy", "join cy\n").ends_with("""
      Welcome, cy. In room main: cy.
      For a rival, type bot easy or bot sharp.
      Type start when everyone is here.

      """)
    wait(5m)
    expect receive("cy") == ""
  })
}

test "an easy bot wipes where its faces first differ, three seconds into its turn" with scenarios {
  with_server(() => {
    seat(["ann", "bob"])  // bob is only there to tell which face is true.
    _ = send("ann", "bot easy\n")
    truth = true_face(start(["ann", "bob"]))
    _ = send("bob", "quit\n")
    skip_unread(["ann"])
    began = checkpoint().at
    _ = send("ann", "wipe a1\n")
    move = await("ann", "", "Your turn.")
    expect 3000 <= move.at - began <= 4000
    expect send("ann", "dismiss bot1\n") == "! A bot can't be dismissed during a round.\n"
    expect send("ann", "review bot1\n") == "! There's a review once a round is over.\n"

    _ = send("ann", "name {truth.title}\n")
    held = faces(send("ann", "review bot1\n"))
    expect held.has(truth)
    spot = first_difference(held.filter(face => face.tile(0) == truth.tile(0)))
    expect held.size == 8 and move.text.contains("\nbot1 uncovered {spot_name(spot)}.\n")
    expect send("ann", "review cy\n").starts_with("! ")

    began_again = checkpoint().at
    expect send("ann", "start\n").contains("Round 2. The order is bot1, ann.")
    expect 3000 <= await("ann", "", "bot1 uncovered").at - began_again <= 4000
  })
}

test "the turn clock never runs out on a bot, which plays on when every person is out"
    with scenarios {
  with_server(turn_time: 1s, () => {
    seat(["ann"])
    began = checkpoint().at
    _ = send("ann", "bot easy\nstart\n")
    var last = await("ann", "", "ann ran out of time again, and is out.\n")
    expect last.text.count("ran out of time") == 2 and last.text.count("bot1 uncovered") == 1
    for wipes in 2..7 {
      next = await("ann", "", "You're out of this round.\n")
      expect next.text.count("bot1 uncovered") == 1 and not next.text.contains("ran out of time")
      expect next.at - began >= 2 * 1000 + wipes * 3000 and next.at - last.at <= 4000
      last = next
    }
  })
}

test "a bot wins at its own pace after the wipe that leaves it one face" with scenarios {
  (skill, delay) = each(("easy", 20_000), ("sharp", 5000))
  with_server(turn_time: 1s, () => {
    seat(["ann"])
    _ = send("ann", "bot {skill}\n")
    for wins in ["1 win", "2 wins"] {
      var earliest = checkpoint().at, wipes = List<(Int, Int)>()
      var heard = await("ann", "start\n", "\n")
      while not heard.text.contains("and wins!") {
        if heard.text.contains("bot1 uncovered") {
          earliest += 3000
          wipes.push((earliest, heard.at))
        }

        if heard.text.contains("ann ran out of time") { earliest += 1000 }
        heard = await("ann", "", "\n")
      }

      expect heard.text.contains("bot1 named ") and heard.text.contains("bot1 ({skill}, {wins})")
      rows = heard.text.lines().filter(line => line.contains(" bot1 ") and line.ends_with(" left"))
      sure = rows.find_where(row => row.ends_with(", 1 left")) else panic("the bot guessed")
      (sure_from, sure_by) = wipes[sure]
      expect sure_from + delay <= heard.at <= sure_by + delay + 1000
    }
  })
}

test "a person takes the newest bot's place in a full room, even during its turn" with scenarios {
  with_server(() => {
    seat(["ann"])
    expect send("ann", "bot easy\n".repeat(6)).ends_with("bot5 joined.\n! This room is full.\n")
    _ = send("ann", "start\nwipe a1\n")
    expect send("bob", "join ann\n").ends_with("! Someone in that room has that name.\n")
    expect send("ann", "who\n").count("(easy)") == 5

    _ = await("ann", "", "Waiting for bot5 to wipe.")
    screen = send("bob", "join bob\n")
    expect faces(screen).is_empty() and screen.ends_with("You'll be dealt into the next round.\n")
    news = receive("ann").lines()
    expect news is ["bot5 left.", prompt, "bob joined."] and prompt.starts_with("Your turn.")

    rest = await("ann", "", "Type start for another round.", timeout: 10m).text
    expect not rest.contains("bot5 named") and not rest.contains("bot5 uncovered")
    expect faces(send("ann", "review bot5\n")).size == 8
    expect send("ann", "review bob\n") == "! Nobody of that name was dealt into the round.\n"
  })
}

test "the newest bot makes way, whatever its name or its place in line" with scenarios {
  with_server(() => {
    seat(["ann"])
    _ = send("ann", "bot sharp\n".repeat(5) + "dismiss bot2\nbot sharp\n")
    for _ in 0..2 { _ = await("ann", "start\n", "and wins!", timeout: 10m) }
    expect send("ann", "who\n").contains(", ann.")
    seat(["bob"])
    expect receive("ann") == "bot2 left.\nbob joined.\n"
    seat(["cy"])
    expect receive("ann") == "bot5 left.\ncy joined.\n"
  })
}

test "of eight who each join and seat bots at once, six people get a seat" with scenarios {
  with_server(() => {
    replies = simulate(
      only: [],
      () => tasks.map_index(8, i => send("p{i}", "join p{i}\nbot easy\nbot sharp\n")),
    )
    expect replies.count(reply => reply.contains("Welcome")) == 6
    expect replies.count(reply => reply.contains("That room is full")) == 2
  })
}

test "the score starts at zero in the order of the roll call, and only its asker hears"
    with scenarios {
  with_server(() => {
    expect send("ann", "score\n").ends_with("! Take a seat first, with join NAME.\n")
    seat(["ann"])
    _ = send("ann", "bot sharp\n")
    seat(["bob"])
    expect score_of("ann") == ["ann 0 0 0 0 0", "bot1 0 0 0 0 0", "bob 0 0 0 0 0"]
    expect send("ann", "score bob\n") == "! That isn't a command. Type help for the list.\n"
    expect receive("bob") == ""
  })
}

test "a round counts from its deal, even if nobody wins it, but not for a watcher" with scenarios {
  with_server(() => {
    players: List<Str> = ["ann", "bob"]
    seat(players)
    lists = start(players)
    for at, player in players { _ = send(player, "name {wrong_face(lists, at).title}\n") }

    expect send("ann", "start\n").contains("Round 2.")
    seat(["cy"])
    for asker in ["ann", "bob", "cy"] {
      expect score_of(asker) == ["bob 2 0 0 0 0", "ann 2 0 0 0 0", "cy 0 0 0 0 0", caveat]
    }
  })
}

// The last two words of this player's line in a review's totals.
fn review_totals(review: Str, player: Str) -> (Int, Int) {
  totals = review.cut_text("Faces crossed off by").1 else panic("nobody wiped")
  line = totals.lines().first_where(it => it.starts_with("     {player} ")) else panic("no row")
  numbers = line.words().filter_map(word => word.to_int())
  (numbers[0], numbers[1])
}

test "the score adds up the reviews, and a new bot inherits nothing" with scenarios {
  with_server(turn_time: 2s, () => {
    seat(["ann"])
    _ = send("ann", "bot easy\n")
    var reviews = List<Text>()
    for round in 0..3 {
      _ = await("ann", "start\n", "Your turn.")
      _ = await("ann", "wipe c{round + 4} d{round + 4}\n", "Type start for another round.", 10m)
      reviews.push(send("ann", "review\n"))
    }

    rows = [("bot1", 3), ("ann", 0)].map(((player, wins)) => {
      wipes = reviews.sum(review => review.count(". {player} uncovered"))
      totals = reviews.map(review => review_totals(review, player))
      "{player} 3 {wins} {wipes} {totals.sum(it => it.0)} {totals.sum(it => it.1)}"
    })

    expect score_of("ann") == rows
    _ = send("ann", "dismiss bot1\nbot easy\n")
    expect score_of("ann").sorted() == [rows[1], "bot1 0 0 0 0 0"]
  })
}

test "of players who wipe a tile and ask for the score at once, just one is counted"
    with scenarios {
  with_server(() => {
    players: List<Str> = ["ann", "bob", "cy"]
    seat(players)
    _ = start(players)
    lines = "score\nwipe d5\nscore\nwipe d5\n"
    screens = simulate(only: [], () => tasks.map(players, player => send(player, lines)))
    expect screens.map(screen => screen.count("for rivals")) == [2, 2, 2]
    expect score_of("cy") == ["ann 1 0 1 0 0", "bob 1 0 0 0 0", "cy 1 0 0 0 0", caveat]
  })
}

test "someone who has walked away sits out the next round" with scenarios {
  with_server(turn_time: 2s, () => {
    seat(["ann", "bob"])
    lists = start(["ann", "bob"])
    _ = await("ann", "name {wrong_face(lists, 0).title}\n", "Type start for another round.")
    skip_unread(["bob"])
    dealt = send("ann", "who\nstart\n")
    expect dealt.contains("Round 2. The order is ann. ")
    expect dealt.starts_with("In room main: ann, bob (away).\n")

    screen = receive("bob")
    expect drawings(screen).map(it => it.title) == ["THE WALL"]
    expect screen.ends_with("Waiting for ann to wipe.\n{away_line}")

    // Alone, she can't tell which face is wrong. Either way, the round ends at once.
    ending = send("ann", "name {faces(dealt)[0].title}\n")
    expect ending.ends_with("Type start for another round.\n")
    expect score_of("ann")
      == if ending.contains("and wins!") {
        ["ann 2 1 0 0 0", "bob 1 0 0 0 0"]
      } else {
        ["bob 1 0 0 0 0", "ann 2 0 0 0 0"]
      }

    skip_unread(["bob"])
    expect send("bob", "start\n").contains("Round 3. The order is bob, ann.")
  })
}

test "someone who is away keeps their place in line, and comes back by saying so" with scenarios {
  with_server(turn_time: 2s, () => {
    players: List<Str> = ["ann", "bob", "cy"]
    seat(players)
    truth = true_face(start(players))
    _ = await("ann", "wipe a1\n", "bob ran out of time.")
    _ = await("cy", "wipe b1\n", "cy uncovered B1.")
    _ = await("ann", "name {truth.title}\n", "and wins!")
    expect await("bob", "", "and wins!").text.ends_with("for another round.\n{away_line}")
    skip_unread(players)

    dealt = [send("ann", "start\n"), await("cy", "", "Your turn.").text]
    expect dealt[0].contains("Round 2. The order is cy, ann. ")
    expect send("ann", "who\n") == "In room main: bob (away), cy, ann (1 win).\n"
    _ = await("bob", "", away_line)
    expect send("bob", "look\n").ends_with("Waiting for cy to wipe.\n{away_line}")
    expect send("bob", "score\n\n").starts_with("Player")
    for line in ["wipe a1", "name ada", "start"] {
      expect send("bob", "{line}\n").starts_with("! ")
    }

    expect send("bob", "who\n") == "In room main: bob (away), cy, ann (1 win).\n"

    expect send("bob", "back\n") == "bob is back.\n"
    expect send("bob", "back\n") == "! You aren't away.\n"
    for player in ["ann", "cy"] {
      expect send(player, "who\n") == "bob is back.\nIn room main: bob, cy, ann (1 win).\n"
    }

    screen = send("bob", "look\n")
    expect faces(screen) == [] and screen.ends_with("You'll be dealt into the next round.\n")
    expect send("cy", "name {true_face(dealt.map(it => faces(it))).title}\n").contains("and wins!")
    expect send("cy", "review bob\n") == "! Nobody of that name was dealt into the round.\n"
    expect send("cy", "start\n").contains("Round 3. The order is bob, ann, cy. ")
  })
}

// bob misses his first turn, and now has his second. Returns the true face.
fn miss_a_turn() -> Drawing {
  seat(["ann", "bob"])
  truth = true_face(start(["ann", "bob"]))
  _ = await("ann", "wipe a1\n", "bob ran out of time.")
  expect send("ann", "wipe b1\n").contains("ann uncovered B1.")
  expect send("ann", "who\n") == "In room main: ann, bob (away).\n"
  expect await("bob", "", "uncovered B1.").text.ends_with("You have 8 faces left.\n{away_line}")
  truth
}

test "a wipe in time brings a player back" with scenarios {
  with_server(turn_time: 2s, () => {
    truth = miss_a_turn()
    screen = send("bob", "wipe g10\n")
    expect screen.contains("bob uncovered G10.") and not screen.contains("away")
    expect send("bob", "who\n") == "In room main: ann, bob.\n"
    expect send("ann", "name {truth.title}\nstart\n").contains("Round 2. The order is bob, ann. ")
  })
}

test "coming back doesn't make up for a missed turn" with scenarios {
  with_server(turn_time: 2s, () => {
    _ = miss_a_turn()
    expect send("bob", "back\n") == "bob is back.\n"
    expect await("bob", "", "\n").text
      == "bob ran out of time again, and is out.\n"
        + "Waiting for ann to wipe. You're out of this round.\n{away_line}"
    expect send("bob", "who\n") == "In room main: ann, bob (away).\n"
  })
}

const silence_notice = "You've been silent for too long. Bye.\n"

test "those who wait out a long round keep their seats, and then have 30 minutes" with scenarios {
  with_server(() => {
    seat(["ann", "bob"])
    truth = true_face(start(["ann", "bob"]))
    _ = send("bob", "name {truth.title}\n")
    skip_unread(["ann"])
    lists = start(["ann", "bob"])
    _ = send("bob", "name {wrong_face(lists, 1).title}\n")
    seat(["cy"])
    for spot in 0..17 {
      wait(110s)
      _ = send("ann", "wipe {spot_name(spot)}\n")
      for player in ["bob", "cy"] { expect not receive(player).contains(silence_notice) }
    }

    _ = send("ann", "name {true_face(lists).title}\n")
    for player in ["bob", "cy"] {
      screen = receive(player)
      expect screen.contains("REVIEW") and screen.contains("bob (1 win)")
    }

    wait(30m - 10s)
    for player in ["ann", "bob", "cy"] { expect receive(player) == "" }
    wait(10s)
    for player in ["ann", "bob", "cy"] { expect receive(player).ends_with(silence_notice) }
  })
}

test "someone who is away is cut off 30 minutes after they last typed, even during a round"
    with scenarios {
  with_server(() => {
    seat(["ann"])
    joined = checkpoint().at
    seat(["bob"])
    truth = true_face(start(["ann", "bob"]))
    _ = await("ann", "wipe a1\n", "bob ran out of time.", timeout: 3m)
    expect send("ann", "name {truth.title}\nstart\n").contains("The order is ann. ")
    for spot in 0..15 {
      wait(108s)
      _ = send("ann", "wipe {spot_name(spot)}\n")
    }

    cut_off = await("bob", "", silence_notice)
    expect 0 <= cut_off.at - joined - 30m.ms() <= 1000
    expect send("ann", "start\n") == "bob left.\n! A round is already under way.\n"
  })
}

// What someone knows from their own screen and watch. Times are in milliseconds.
data Sitter {
  name: Text,
  typed_at: Int,
  read_at: Int,
  round_ended: (Int, Int) = (0, 0),  // at the earliest and at the latest
  guess: Text = "nobody",
  is_round_under_way: Bool = false,
  is_still_in: Bool = false,
  is_away: Bool = false,
  is_cut_off: Bool = false,
}

// When NOTES.md says that they're cut off, if their room's last round ended at `round_ended`.
fn Sitter.deadline(self, round_ended: Int) -> Int {
  if @is_still_in { return Int.max_value() }
  if @is_away { return @typed_at + 30m.ms() }
  if @is_round_under_way { Int.max_value() } else { max(@typed_at, round_ended) + 30m.ms() }
}

// Types `text`, which may be nothing, and reads what has arrived.
fn Sitter.attend(edit self, text: Str) {
  if @is_cut_off { return }
  began = checkpoint().at
  screen = write_bytes(@name, text, 200ms).bytes().utf8_lossy()
  now = checkpoint().at
  @is_cut_off = screen.ends_with(silence_notice)
  if not text.is_empty() and not @is_cut_off { @typed_at = began }
  if faces(screen).last() is some(face) { @guess = face.title }

  for line in screen.lines() {
    is_over = line == "Type start for another round."
    if is_over or line.starts_with("Your turn.") or line.starts_with("Waiting for") {
      (@is_round_under_way, @is_still_in, @is_away) = (not is_over, line.contains(" left"), false)
    }

    if is_over { @round_ended = (@read_at, now) }
    if line == away_line.trim() { @is_away = true }
    if line == "{@name} is back." { @is_away = false }
  }

  @read_at = began
  if @is_cut_off {
    expect now >= @deadline(@round_ended.0)
  } else {
    expect began - 1000 <= @deadline(@round_ended.1)
  }
}

fn let_minutes_pass(edit sitters: List<Sitter>, minutes: Int) {
  for _ in 0..minutes {
    wait(1m)
    for edit sitter in sitters { sitter.attend("") }
  }
}

type Player = Int where 0 <= it < 3
type Minutes = Int where 0 <= it <= 35
type Keystrokes = start | wipe(Spot) | guess | back | blank_line | half_a_line
type Sitting = List<(Player, Keystrokes, Minutes)> where it.size <= 6

test "whatever people type, each is cut off for silence just when their own limit is up" (
  sitting: Sitting,
) with scenarios {
  with_server(turn_time: 20m, () => {
    var sitters = List<Sitter>()
    for name in ["ann", "bob", "cy"] {
      sitters.push(Sitter { name, typed_at: 0, read_at: 0 })
      sitters[sitters.size - 1].attend("join {name}\n")
      if name == "bob" { sitters[0].attend("start\n") }
    }

    for (typist, keystrokes, minutes) in sitting {
      sitters[typist].attend(match keystrokes {
        :wipe(spot) => "wipe {spot_name(spot)}\n"
        :guess => "name {sitters[typist].guess}\n"
        :blank_line => "\n"
        :half_a_line => " "
        :start | :back => "{keystrokes}\n"
      })

      for edit sitter in sitters { sitter.attend("") }
      let_minutes_pass(edit sitters, minutes)
    }

    // That's time for everyone to miss two turns, and then for a watcher's 30 minutes.
    let_minutes_pass(edit sitters, 3 * 2 * 20 + 31)
    expect sitters.all(sitter => sitter.is_cut_off)
  })
}
