import ./gallery
import ./grid { Spot }

type Visitor = Int where 0 <= it < 8
type Pick = Int where 0 <= it < 8
type Step = who | score | leave | start | look | review | wipe(Spot) | name(Pick) | wait

fn Room.shortlist_names(self, id: ClientId) -> List<Text> {
  seat = @members[@position(id)].seat else return []
  view = @game().view(seat)
  (view.remaining + view.crossed_off).map(face => face.name)
}

// A visitor who isn't in the room tries to join it instead.
fn Room.take_step(edit self, id: ClientId, step: Step, now: MonotonicTime) -> List<Message> {
  if not @members.any(member => member.id == id) {
    return @join(id, "p{Int(id)}", now) catch _ { [] }
  }

  action: Action = match step {
    :leave => return @leave(id, now)
    :wait => return @end_overdue_turn(now + 1h)
    :who => :who
    :score => :score
    :start => :start
    :look => :look
    :review => :review
    :wipe(spot) => :wipe(Path([spot]))
    :name(pick) => :name_face(@shortlist_names(id).get(pick) else "nobody")
  }

  @act(id, action, now, u64(@rounds_dealt))
}

test "whatever people do, during a round nobody hears of a face that isn't on their list" (
  steps: List<(Visitor, Step)>,
) {
  var room = Room("main", 2m)
  now = Clock.monotonic()
  for id in 0..3 { _ = room.join(ClientId(id), "p{id}", now) }
  _ = room.act(ClientId(0), :start, now, 99)

  for (visitor, step) in steps {
    for message in room.take_step(ClientId(visitor), step, now) {
      own = room.shortlist_names(message.to)
      if not room.is_in_round() { continue }
      words = message.text.replace(".", " ").replace(",", " ")
      for member in room.members {
        for name in room.shortlist_names(member.id) {
          if words.words().has(name) { expect own.has(name) }
        }
      }
    }
  }
}

const ann = ClientId(0)

// ann and then the bots, whose ids count from 1, in a round that began at `began`.
fn dealt_with_bots(skills: [Skill], began: MonotonicTime, seed: u64 = 1) -> Room {
  var room = Room("main", 1s)
  _ = room.join(ann, "ann", began)
  for at, skill in skills { _ = room.seat_bot(ann, ClientId(at + 1), skill) }
  _ = room.act(ann, :start, began, seed)
  room
}

test "a bot's wipe falls due three seconds after its turn begins, however that happens" {
  began = Clock.monotonic()
  var room = dealt_with_bots([each(Skill.all)], began)
  expect room.due_move(began + 1h) is none

  passed = began + 10s
  wrong = room.game().view(0).remaining.filter(face => not room.game().view(1).remaining.has(face))
  _ = match each("wipe", "wrong name", "leave", "time") {
    "wipe" => room.act(ann, :wipe(Path([0])), passed, 0)
    "wrong name" => room.act(ann, :name_face(wrong[0].name), passed, 0)
    "leave" => room.leave(ann, passed)
    else => room.end_overdue_turn(passed)
  }

  _ = room.join(ClientId(9), "cy", passed + 1s)
  expect room.due_move(passed + 3s - 1us) is none
  expect room.due_move(passed + 3s) is some(BotMove { action: :wipe(_), .. })
  expect not room.is_overdue(passed + 1h)
}

// Wipes one tile after another at time `now`, for whoever has the turn, until `is_done`.
fn Room.wipe_until(edit self, now: MonotonicTime, is_done: fn(Round) -> Bool) {
  while not is_done(@game()) {
    :turn(seat) = @game().phase else panic("the round is over")
    spot = @game().wall.shown.find_where(tile => tile is none) else panic("the wall is bare")
    _ = @act(@members[seat].id, :wipe(Path([Spot(spot)])), now, 0)
  }
}

fn Room.due_naming(self, now: MonotonicTime) -> Int? {
  if @due_move(now) is some(BotMove { bot, action: :name_face(_) }) { Int(bot) } else { none }
}

test "a bot waits at a bare wall, and nothing restarts its wait to name the face" {
  (skill, delay) = each((Skill.easy, 20s), (Skill.sharp, 5s))
  sure_at = Clock.monotonic() + 1m
  var room = dealt_with_bots([skill], sure_at - 1m)
  room.wipe_until(sure_at, game => game.view(1).remaining.size == 1)
  room.wipe_until(sure_at + 1s, game => game.wall.is_all_shown())
  _ = room.end_overdue_turn(sure_at + 2s)
  _ = room.join(ClientId(9), "cy", sure_at + 2s)
  _ = room.leave(ann, sure_at + 3s)

  expect room.game().phase == :turn(1) and room.due_move(sure_at + delay - 1us) is none
  last_face = room.game().view(1).remaining[0]
  expect room.due_move(sure_at + delay)
    == BotMove { bot: ClientId(1), action: :name_face(last_face.name) }
}

test "of bots that are sure together, the sharper names first, and then the earlier seat" {
  now = Clock.monotonic()
  var room = dealt_with_bots([:easy, :sharp, :sharp], now)
  room.wipe_until(now, game => game.wall.is_all_shown())
  expect room.due_naming(now + 1m) == 2

  // After three more deals, bot3 sits ahead of bot2.
  for _ in 0..3 {
    _ = room.act(ann, :name_face(room.game().view(0).remaining[0].name), now, 0)
    _ = room.act(ann, :start, now, 2)
    room.wipe_until(now, game => game.wall.is_all_shown())
  }

  expect room.members.map(member => member.name) == ["bot3", "ann", "bot1", "bot2"]
  expect room.due_naming(now + 1m) == 3
}

test "a wipe and a naming go in the order that they fell due, with the naming first at a tie" {
  (turn_began, namer) = each<(Duration, Int?)>((2s - 1us, none), (2s, 2), (2s + 1us, 2))
  now = Clock.monotonic()
  var room = dealt_with_bots([:easy, :sharp], now)
  room.wipe_until(now, game => game.view(2).remaining.size == 1 and game.phase == :turn(0))
  _ = room.end_overdue_turn(now + turn_began)
  expect room.due_move(now + 1m) is not none and room.due_naming(now + 1m) == namer
}

// Makes the bots' moves that are due, as the hall does, and returns what ann is told.
fn Room.move_bots(edit self, now: MonotonicTime) -> Text {
  var told = ""
  while @due_move(now) is some(move) {
    for message in @act(move.bot, move.action, now, 0) {
      expect message.to != move.bot
      if message.to == ann { told.add(message.text) }
    }
  }

  told
}

// A room in which one wipe, at time `now`, has left both ann and a sharp bot with one face.
fn sure_together(now: MonotonicTime) -> Room {
  for seed in 0..100 {
    var room = dealt_with_bots([:sharp], now, u64(seed))
    room.wipe_until(now, game => game.is_sure(0) or game.is_sure(1))
    if room.game().is_sure(0) and room.game().is_sure(1) { return room }
  }

  panic("no deal made them sure together")
}

test "a person can name the face ahead of a bot, whose wait doesn't carry into the next round" {
  now = Clock.monotonic()
  var room = sure_together(now)
  expect not room.move_bots(now + 4s).contains("named")
  _ = room.act(ann, :name_face(room.game().view(0).remaining[0].name), now + 4s, 0)
  expect room.game().phase == :won(0) and room.due_move(now + 1h) is none

  _ = room.act(ann, :start, now + 4s, 7)
  expect room.move_bots(now + 7s - 1us) == ""
  expect room.due_move(now + 1h) is some(BotMove { action: :wipe(_), .. })
}

test "looking and wiping don't hold up a bot that's sure" {
  now = Clock.monotonic()
  var room = sure_together(now)
  for second in 1..5 {
    _ = room.move_bots(now + 1s * second)
    _ = room.act(ann, :look, now + 1s * second, 0)
    _ = room.act(ann, :wipe(Path([Spot(70 - second)])), now + 1s * second, 0)
  }

  expect not room.move_bots(now + 5s - 1us).contains("named")
  expect room.move_bots(now + 5s).contains("In room main: ann, bot1 (sharp, 1 win).")
}

type Tenths = Int where 0 <= it <= 60
type Happening = visit(Visitor, Step) | seat_bot(Skill) | dismiss(Pick) | pass(Tenths)
type Happenings = List<Happening> where it.size <= 40

// The bots' clocks, as someone who could see every screen would keep them from the ticket's words.
data Timekeeper {
  turn: (Int, Int)? = none,
  turn_began: MonotonicTime,
  sure: Map<Text, MonotonicTime> = Map(),
}

fn Timekeeper.observe(edit self, room: Room, now: MonotonicTime) {
  if not room.is_in_round() {
    self = Timekeeper { turn_began: now }
    return
  }

  :turn(wiper) = room.game().phase else panic("a round is under way")
  turn = (Int(wiper), room.game().wall.shown.count(tile => tile is not none))
  if @turn != turn { (@turn, @turn_began) = (turn, now) }
  for member in room.members {
    seat = member.seat else continue
    if room.game().view(seat).remaining.size == 1 { _ = @sure.get_or_insert(member.name, now) }
  }
}

// The id of the bot that should move, and whether it should name the face.
fn Timekeeper.due(self, room: Room, now: MonotonicTime) -> (ClientId, Bool)? {
  (wiper, shown) = try @turn
  var namings = List<(MonotonicTime, ClientId, Bool)>(), wipes = copy namings
  for member in room.members {
    (some(skill), some(seat)) = (member.skill, member.seat) else continue
    if @sure.get(member.name) is some(since) {
      namings.push((since + if skill == :sharp { 5s } else { 20s }, member.id, true))
    }

    if seat == wiper and shown < 70 { wipes.push((@turn_began + 3s, member.id, false)) }
  }

  (namings + wipes)
    .filter(move => move.0 <= now)
    .min_by(move => move.0)
    .map(move => (move.1, move.2))
}

fn Room.run_clock(edit self, edit keeper: Timekeeper, now: MonotonicTime) {
  keeper.observe(self, now)
  while @due_move(now) is some(move) {
    expect keeper.due(self, now) == (move.bot, move.action is :name_face(_))
    expect @act(move.bot, move.action, now, 0).all(message => message.to != move.bot)
    expect @is_in_round() == (move.action is :wipe(_))
    keeper.observe(self, now)
  }

  expect keeper.due(self, now) is none
}

test "whoever comes and goes, bots move on time, are never refused, and finish the round" (
  skills: (Skill, Skill),
  seed: u64,
  happenings: Happenings,
) {
  var now = Clock.monotonic()
  var room = dealt_with_bots([skills.0, skills.1], now, seed)
  var keeper = Timekeeper { turn_began: now }
  room.run_clock(edit keeper, now)
  _ = room.act(ann, :wipe(Path([23])), now, 0)
  room.run_clock(edit keeper, now)

  for at, happening in happenings {
    match happening {
      :visit(_, :wait) => _ = room.end_overdue_turn(now)
      :visit(visitor, step) => _ = room.take_step(ClientId(100 + visitor), step, now)
      :seat_bot(skill) => _ = room.seat_bot(ann, ClientId(10 + at), skill)
      :dismiss(number) => _ = room.dismiss(ann, "bot{number}", now)
      :pass(tenths) => now += 100ms * tenths
    }

    room.run_clock(edit keeper, now)
  }

  // With nobody typing, even 70 wipes and every person's two missed turns take under five minutes.
  for _ in 0..300 {
    now += 1s
    room.run_clock(edit keeper, now)
    _ = room.end_overdue_turn(now)
    keeper.observe(room, now)
  }

  expect not room.is_in_round()
}

// What ann is sent when she does this.
fn Room.ann_does(edit self, action: Action) -> Text {
  sent = @act(ann, action, Clock.monotonic(), u64(@rounds_dealt))
  sent.filter(message => message.to == ann).map(message => message.text).join("")
}

// Only the rule that a bare wall leaves one face is needed to find it.
fn Room.true_face(self) -> gallery.Face {
  var bare = copy self
  bare.wipe_until(Clock.monotonic(), game => game.wall.is_all_shown())
  bare.game().view(0).remaining[0]
}

const d1: Spot = 3
const d9: Spot = 59

// A practice round in which Opal is on ann's list, and differs from the true face at D1 and D9.
fn dealt_with_opal() -> Room {
  for seed in 0..1000 {
    room = dealt_with_bots([], Clock.monotonic(), u64(seed))
    opal = room.game().view(0).remaining.first_where(face => face.name == "Opal") else continue
    truth = room.true_face()
    if [d1, d9].all(spot => opal.portrait[spot] != truth.portrait[spot]) { return room }
  }

  panic("no deal had such an Opal")
}

test "the board keeps to the tile that crossed a face off, as the review does" {
  var room = dealt_with_opal()
  for spot in [d9, d1] {
    expect room.ann_does(:wipe(Path([spot]))).contains("Opal by D9")
  }

  expect room.ann_does(:look).contains("Opal by D9")
  _ = room.ann_does(:name_face(room.true_face().name))
  expect room.ann_does(:review_player("ann")).contains("Opal by D9")
}

// Each is like "Opal by D9".
fn reasons_on(text: Str) -> List<Text> {
  list = text.cut_text("Crossed off: ").1 else return []
  list.cut('.').0.split(',').map(reason => Text(reason.trim()))
}

type Sweeps = List<(Spot, Bool)> where it.size <= 20

test "every tile that a board ever gives is the one that the review gives" (
  seed: u64,
  sweeps: Sweeps,
) {
  var room = dealt_with_bots([], Clock.monotonic(), seed), given = Set<Text>()
  for (from, is_upward) in sweeps {
    // Up to three tiles of a column, so that the order of the path isn't always reading order.
    column = [0, 7, 14].filter_map(step => Spot.of(from + if is_upward { -step } else { step }))
    given.extend(reasons_on(room.ann_does(:wipe(Path(column)))))
  }

  _ = room.ann_does(:name_face(room.true_face().name))
  expect given == Set.of(reasons_on(room.ann_does(:review_player("ann"))))
}
