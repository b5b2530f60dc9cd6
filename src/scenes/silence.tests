// When a silent connection is closed, and when it's spared.
import server/scenarios { checkpoint, wait, write_bytes }
import ../main { with_server }
import ./client { await, away_line, receive, seat, send, skip_unread, start }
import ./drawings { Spot, faces, first_difference, spot_name, true_face, wrong_face }

const silence_notice = "You've been silent for too long. Bye.\n"

test "a silent player loses their seat after half an hour" with scenarios {
  with_server(() => {
    seat(["ann"])
    wait(29m)
    seat(["bob"])
    wait(2m)
    expect receive("bob") == "ann left.\n"
  })
}

test "a player can use all of a turn that's longer than half an hour" with scenarios {
  with_server(turn_time: 1h, () => {
    seat(["ann"])
    expect send("ann", "start\n").contains("A turn lasts 3600s.")
    wait(59m)
    expect receive("ann") == ""
    expect send("ann", "wipe a1\n").contains("ann uncovered A1.")
  })
}

test "half a line can wait out a long turn too" with scenarios {
  with_server(turn_time: 1h, () => {
    seat(["ann"])
    _ = send("ann", "start\nwipe")
    wait(59m)
    expect send("ann", " a1\n").contains("ann uncovered A1.")
  })
}

test "a player who waited long for a round isn't cut off before their turn" with scenarios {
  with_server(() => {
    seat(["ann", "bob"])
    wait(29m)
    _ = start(["ann", "bob"])
    wait(100s)
    expect receive("bob") == ""
    _ = send("ann", "wipe a1\n")
    expect send("bob", "wipe b1\n").contains("bob uncovered B1.")
  })
}

test "silent players get both of their turns in full, and only then lose their seats"
    with scenarios {
  everyone: List<Str> = ["ann", "bob", "cy", "di", "ed", "flo"]
  players = everyone[..each(1, 2, 6)]
  turn_time = each(2m, 10m, 45m)
  time_before_deal = each(1s, 29m)
  with_server(turn_time: turn_time, () => {
    seat(players)
    wait(time_before_deal)
    _ = start(players)

    for penalty in ["", " again, and is out"] {
      for player in players {
        wait(turn_time - 30s)
        news = receive(player)
        expect not news.contains("Bye.") and not news.contains("{player} ran out of time")
        wait(31s)
        expect receive(player).contains("{player} ran out of time{penalty}.\n")
      }
    }

    wait(30m)
    expect send("gus", "join gus\n").contains("In room main: gus.")
  })
}

test "a silent player's 30 minutes start afresh when a round ends" with scenarios {
  with_server(() => {
    seat(["ann", "bob", "cy"])
    wait(29m)
    _ = send("bob", "who\n")
    truth = true_face(start(["ann", "bob"]))
    wait(100s)
    expect receive("bob") == ""
    _ = send("ann", "name {truth.title}\n")
    wait(30m - 5s)
    expect send("ann", "who\n") == "In room main: ann (1 win), bob, cy.\n"
    wait(5s)
    expect receive("ann").lines().sorted() == ["bob left.", "cy left."]
    expect receive("cy").ends_with(silence_notice)
  })
}

test "those who wait out a long round keep their seats, and then have 30 minutes" with scenarios {
  with_server(() => {
    seat(["ann", "bob"])
    truth = true_face(start(["ann", "bob"]))
    _ = send("bob", "name {truth.title}\n")
    skip_unread(["ann"])
    lists = start(["ann", "bob"])
    _ = send("bob", "name {wrong_face(lists, 1).title}\n")
    seat(["cy"])
    for spot in 0..17 {
      wait(110s)
      _ = send("ann", "wipe {spot_name(spot)}\n")
      for player in ["bob", "cy"] { expect not receive(player).contains(silence_notice) }
    }

    _ = send("ann", "name {true_face(lists).title}\n")
    for player in ["bob", "cy"] {
      screen = receive(player)
      expect screen.contains("REVIEW") and screen.contains("bob (1 win)")
    }

    wait(30m - 10s)
    for player in ["ann", "bob", "cy"] { expect receive(player) == "" }
    wait(10s)
    for player in ["ann", "bob", "cy"] { expect receive(player).ends_with(silence_notice) }
  })
}

test "someone who is away is cut off 30 minutes after they last typed, even during a round"
    with scenarios {
  with_server(() => {
    seat(["ann"])
    joined = checkpoint().at
    seat(["bob"])
    truth = true_face(start(["ann", "bob"]))
    _ = await("ann", "wipe a1\n", "bob ran out of time.", timeout: 3m)
    expect send("ann", "name {truth.title}\nstart\n").contains("The order is ann. ")
    for spot in 0..15 {
      wait(108s)
      _ = send("ann", "wipe {spot_name(spot)}\n")
    }

    cut_off = await("bob", "", silence_notice)
    expect 0 <= cut_off.at - joined - 30m.ms() <= 1000
    expect send("ann", "start\n") == "bob left.\n! A round is already under way.\n"
  })
}

test "someone who is away doesn't keep the 30 minutes that an earlier round gave them"
    with scenarios {
  with_server(() => {
    seat(["ann"])
    var left = faces(send("ann", "start\n"))
    seat(["bob"])

    // She wipes where her faces differ until one is left, and then any new tile.
    var wiped = List<Int>()
    while wiped.size < 17 {
      wait(110s)
      spare = List.filled_by(70, i => i).filter(i => not wiped.has(i))
      spot = if left.size > 1 { first_difference(left) } else { spare[0] }
      left = faces(send("ann", "wipe {spot_name(spot)}\n"))
      wiped.push(spot)
    }

    expect send("ann", "name {left[0].title}\n").contains("and wins!")
    skip_unread(["bob"])
    truth = true_face(start(["ann", "bob"]))
    _ = await("ann", "", "bob ran out of time.", timeout: 3m)
    expect not receive("bob").contains(silence_notice)

    _ = send("ann", "name {truth.title}\n")
    screen = receive("bob")
    expect screen.starts_with("\nREVIEW\n") and screen.ends_with(away_line + silence_notice)
  })
}

// What someone knows from their own screen and watch. Times are in milliseconds.
data Sitter {
  name: Text,
  typed_at: Int,
  read_at: Int,
  round_ended: (Int, Int) = (0, 0),  // at the earliest and at the latest
  guess: Text = "nobody",
  is_round_under_way: Bool = false,
  is_still_in: Bool = false,
  is_away: Bool = false,
  is_cut_off: Bool = false,
}

// When NOTES.md says that they're cut off, if their room's last round ended at `round_ended`.
fn Sitter.deadline(self, round_ended: Int) -> Int {
  if @is_still_in { return Int.max_value() }
  if @is_away { return @typed_at + 30m.ms() }
  if @is_round_under_way { Int.max_value() } else { max(@typed_at, round_ended) + 30m.ms() }
}

// Types `text`, which may be nothing, and reads what has arrived.
fn Sitter.attend(edit self, text: Str) {
  if @is_cut_off { return }
  began = checkpoint().at
  screen = write_bytes(@name, text, 200ms).bytes().utf8_lossy()
  now = checkpoint().at
  @is_cut_off = screen.ends_with(silence_notice)
  if not text.is_empty() and not @is_cut_off { @typed_at = began }
  if faces(screen).last() is some(face) { @guess = face.title }

  for line in screen.lines() {
    is_over = line == "Type start for another round."
    if is_over or line.starts_with("Your turn.") or line.starts_with("Waiting for") {
      (@is_round_under_way, @is_still_in, @is_away) = (not is_over, line.contains(" left"), false)
    }

    if is_over { @round_ended = (@read_at, now) }
    if line == away_line.trim() { @is_away = true }
    if line == "{@name} is back." { @is_away = false }
  }

  @read_at = began
  if @is_cut_off {
    expect now >= @deadline(@round_ended.0)
  } else {
    expect began - 1000 <= @deadline(@round_ended.1)
  }
}

fn let_minutes_pass(edit sitters: List<Sitter>, minutes: Int) {
  for _ in 0..minutes {
    wait(1m)
    for edit sitter in sitters { sitter.attend("") }
  }
}

type Player = Int where 0 <= it < 3
type Minutes = Int where 0 <= it <= 35
type Keystrokes = start | wipe(Spot) | guess | back | blank_line | half_a_line
type Sitting = List<(Player, Keystrokes, Minutes)> where it.size <= 6

test "whatever people type, each is cut off for silence just when their own limit is up" (
  sitting: Sitting,
) with scenarios {
  with_server(turn_time: 20m, () => {
    var sitters = List<Sitter>()
    for name in ["ann", "bob", "cy"] {
      sitters.push(Sitter { name, typed_at: 0, read_at: 0 })
      sitters[sitters.size - 1].attend("join {name}\n")
      if name == "bob" { sitters[0].attend("start\n") }
    }

    for (typist, keystrokes, minutes) in sitting {
      sitters[typist].attend(match keystrokes {
        :wipe(spot) => "wipe {spot_name(spot)}\n"
        :guess => "name {sitters[typist].guess}\n"
        :blank_line => "\n"
        :half_a_line => " "
        :start | :back => "{keystrokes}\n"
      })

      for edit sitter in sitters { sitter.attend("") }
      let_minutes_pass(edit sitters, minutes)
    }

    // That's time for everyone to miss two turns, and then for a watcher's 30 minutes.
    let_minutes_pass(edit sitters, 3 * 2 * 20 + 31)
    expect sitters.all(sitter => sitter.is_cut_off)
  })
}
