import ../grid { Spot }

test "a bot's wipe falls due three seconds after its turn begins, however that happens" {
  began = Clock.monotonic()
  var room = room_of(["ann"], bots: [each(Skill.all)]).started(began)
  expect room.due_move(began + 1h) is none

  passed = began + 10s
  wrong = room.faces_left(0).filter(face => not room.faces_left(1).has(face))
  _ = match each("wipe", "wrong name", "leave", "time") {
    "wipe" => room.act(ann, :wipe(Path([0])), passed, 0)
    "wrong name" => room.act(ann, :name_face(wrong[0].name), passed, 0)
    "leave" => room.leave(ann, passed)
    else => room.end_overdue_turn(passed)
  }

  _ = room.join(ClientId(9), "cy", passed + 1s)
  expect room.due_move(passed + 3s - 1us) is none
  expect room.due_move(passed + 3s) is some(BotMove { action: :wipe(_), .. })
  expect not room.is_overdue(passed + 1h)
}

fn Room.due_naming(self, now: MonotonicTime) -> Int? {
  if @due_move(now) is some(BotMove { bot, action: :name_face(_) }) { Int(bot) } else { none }
}

test "a bot waits at a bare wall, and nothing restarts its wait to name the face" {
  (skill, delay) = each((Skill.easy, 20s), (Skill.sharp, 5s))
  sure_at = Clock.monotonic() + 1m
  var room = room_of(["ann"], bots: [skill]).started(sure_at - 1m)
  room.wipe_until(sure_at, game => game.view(1).remaining.size == 1)
  room.wipe_until(sure_at + 1s, game => game.wall.is_all_shown())
  _ = room.end_overdue_turn(sure_at + 2s)
  _ = room.join(ClientId(9), "cy", sure_at + 2s)
  _ = room.leave(ann, sure_at + 3s)

  expect room.game().phase == :turn(1) and room.due_move(sure_at + delay - 1us) is none
  last_face = room.faces_left(1)[0]
  expect room.due_move(sure_at + delay)
    == BotMove { bot: ClientId(1), action: :name_face(last_face.name) }
}

test "of bots that are sure together, the sharper names first, and then the earlier seat" {
  now = Clock.monotonic()
  var room = room_of(["ann"], bots: [:easy, :sharp, :sharp]).started(now)
  room.wipe_until(now, game => game.wall.is_all_shown())
  expect room.due_naming(now + 1m) == 2

  // After three more deals, bot3 sits ahead of bot2.
  for _ in 0..3 {
    _ = room.act(ann, :name_face(room.faces_left(0)[0].name), now, 0)
    _ = room.act(ann, :start, now, 2)
    room.wipe_until(now, game => game.wall.is_all_shown())
  }

  expect room.members.map(member => member.name) == ["bot3", "ann", "bot1", "bot2"]
  expect room.due_naming(now + 1m) == 3
}

test "a wipe and a naming go in the order that they fell due, with the naming first at a tie" {
  (turn_began, namer) = each<(Duration, Int?)>((2s - 1us, none), (2s, 2), (2s + 1us, 2))
  now = Clock.monotonic()
  var room = room_of(["ann"], bots: [:easy, :sharp]).started(now)
  room.wipe_until(now, game => game.view(2).remaining.size == 1 and game.phase == :turn(0))
  _ = room.end_overdue_turn(now + turn_began)
  expect room.due_move(now + 1m) is not none and room.due_naming(now + 1m) == namer
}

// Makes the bots' moves that are due, as the hall does, and returns what ann is told.
fn Room.move_bots(edit self, now: MonotonicTime) -> Text {
  var told = ""
  while @due_move(now) is some(move) {
    for message in @act(move.bot, move.action, now, 0) {
      expect message.to != move.bot
      if message.to == ann { told.add(message.text) }
    }
  }

  told
}

// A room in which one wipe, at time `now`, has left both ann and a sharp bot with one face.
fn sure_together(now: MonotonicTime) -> Room {
  for seed in 0..100 {
    var room = room_of(["ann"], bots: [:sharp]).started(now, u64(seed))
    room.wipe_until(now, game => game.is_sure(0) or game.is_sure(1))
    if room.game().is_sure(0) and room.game().is_sure(1) { return room }
  }

  panic("no deal made them sure together")
}

test "a person can name the face ahead of a bot, whose wait doesn't carry into the next round" {
  now = Clock.monotonic()
  var room = sure_together(now)
  expect not room.move_bots(now + 4s).contains("named")
  _ = room.act(ann, :name_face(room.faces_left(0)[0].name), now + 4s, 0)
  expect room.game().phase == :won(0) and room.due_move(now + 1h) is none

  _ = room.act(ann, :start, now + 4s, 7)
  expect room.move_bots(now + 7s - 1us) == ""
  expect room.due_move(now + 1h) is some(BotMove { action: :wipe(_), .. })
}

test "looking and wiping don't hold up a bot that's sure" {
  now = Clock.monotonic()
  var room = sure_together(now)
  for second in 1..5 {
    _ = room.move_bots(now + 1s * second)
    _ = room.act(ann, :look, now + 1s * second, 0)
    _ = room.act(ann, :wipe(Path([Spot(70 - second)])), now + 1s * second, 0)
  }

  expect not room.move_bots(now + 5s - 1us).contains("named")
  expect room.move_bots(now + 5s).contains("In room main: ann, bot1 (sharp, 1 win).")
}

// The bots' clocks, as someone who could see every screen would keep them by NOTES.md.
data Timekeeper {
  turn: (Int, Int)? = none,
  turn_began: MonotonicTime,
  sure: Map<Text, MonotonicTime> = Map(),
}

fn Timekeeper.observe(edit self, room: Room, now: MonotonicTime) {
  if not room.is_in_round() {
    self = Timekeeper { turn_began: now }
    return
  }

  :turn(wiper) = room.game().phase else panic("a round is under way")
  turn = (Int(wiper), room.game().wall.shown.count(tile => tile is not none))
  if @turn != turn { (@turn, @turn_began) = (turn, now) }
  for member in room.members {
    seat = member.seat else continue
    if room.faces_left(seat).size == 1 { _ = @sure.get_or_insert(member.name, now) }
  }
}

// The id of the bot that should move, and whether it should name the face.
fn Timekeeper.due(self, room: Room, now: MonotonicTime) -> (ClientId, Bool)? {
  (wiper, shown) = try @turn
  var namings = List<(MonotonicTime, ClientId, Bool)>(), wipes = copy namings
  for member in room.members {
    (some(skill), some(seat)) = (member.skill, member.seat) else continue
    if not room.game().is_playing(seat) { continue }
    if @sure.get(member.name) is some(since) {
      namings.push((since + if skill == :sharp { 5s } else { 20s }, member.id, true))
    }

    if seat == wiper and shown < 70 { wipes.push((@turn_began + 3s, member.id, false)) }
  }

  (namings + wipes)
    .filter(move => move.0 <= now)
    .min_by(move => move.0)
    .map(move => (move.1, move.2))
}

test "whoever comes and goes, bots move on time, are never refused, and finish the round" (
  skills: (Skill, Skill),
  seed: u64,
  steps: Steps,
) {
  var keeper = Timekeeper { turn_began: Clock.monotonic() }
  events = play_out(1, [skills.0, skills.1], seed, [Step.play(23)] + steps + [:miss_round])
  for at, Event { cause, now, after: room, sent, .. } in events {
    if cause is :bot_moving(move) {
      expect sent.all(message => message.to != move.bot)
      expect room.is_in_round() == (move.action is :wipe(_))
    }

    // A bot moves next exactly if its move is due.
    keeper.observe(room, now)
    expect keeper.due(room, now) == match events.get(at + 1)?.cause {
      some(:bot_moving(move)) => some((move.bot, move.action is :name_face(_)))
      else => none
    }
  }
}
