import ./gallery
import ./grid { Spot }

type Visitor = Int where 0 <= it < 8
type Pick = Int where 0 <= it < 8
type Tenths = Int where 0 <= it <= 60

// `name` picks a face from the typist's own list.
type Typed = who | score | start | back | look | review | wipe(Spot) | name(Pick)

// All that a random test can make happen in a room. Visitor 3 is called p3. Most of what visitors
// type is refused, so `play` and `guess` are there to move the game along.
type Step =
  | types(Visitor, Typed)  // A visitor who isn't in the room tries to join it instead.
  | comes_or_goes(Visitor)
  | play(Spot)   // Whoever has the turn wipes, or between rounds someone starts one.
  | guess(Pick)  // Whoever has the turn names a face.
  | seat_bot(Skill)
  | dismiss(Pick)
  | pass(Tenths)  // Bots move as time passes, but the turn clock isn't read.
  | miss_turn     // A turn's time passes, and the turn clock is read.
  | miss_round    // The same, until the round is over.

type Steps = List<Step> where it.size <= 60

type Cause =
  | joining(Name)
  | leaving(Name)
  | typing(ClientId, Action)
  | seating_bot
  | dismissing(Name)
  | bot_moving(BotMove)
  | time_passing
  | turn_running_out

// One call of the room, or one step of the clock.
data Event { cause: Cause, now: MonotonicTime, before: Room, after: Room, sent: List<Message> }

// Starts a round among this many people and these bots, and then takes the steps. Each test checks
// the events against a model of its own.
fn play_out(people: Int, bots: [Skill], seed: u64, steps: [Step]) -> List<Event> {
  var evening = Evening { room: room_of([]), now: Clock.monotonic(), seed }
  for at in 0..people { evening.take_step(:comes_or_goes(at)) }
  for skill in bots { evening.take_step(:seat_bot(skill)) }
  evening.take_step(:types(0, :start))
  for step in steps { evening.take_step(step) }
  evening.events
}

data Evening { room: Room, now: MonotonicTime, seed: u64, events: List<Event> = [] }

fn Evening.take_step(edit self, step: Step) {
  match step {
    :types(visitor, _) | :comes_or_goes(visitor) if not @room.member_ids().has(ClientId(visitor)) =>
      @record(:joining("p{visitor}"), (room, now) => {
        room.join(ClientId(visitor), "p{visitor}", now) catch _ { [] }
      })
    :types(visitor, typed) => @type_line(ClientId(visitor), typed)
    :comes_or_goes(visitor) =>
      @record(:leaving("p{visitor}"), (room, now) => room.leave(ClientId(visitor), now))
    :play(spot) => if @room.wiper() is some(wiper) {
      @type_line(wiper, :wipe(spot))
    } else if @room.any_person() is some(starter) {
      @type_line(starter, :start)
    }
    :guess(pick) => if @room.wiper() is some(wiper) { @type_line(wiper, :name(pick)) }
    :seat_bot(skill) => if @room.any_person() is some(asker) {
      id = ClientId(10 + @events.size)
      @record(:seating_bot, (room, _) => room.seat_bot(asker, id, skill))
    }
    :dismiss(number) => if @room.any_person() is some(asker) {
      @record(:dismissing("bot{number}"), (room, now) => room.dismiss(asker, "bot{number}", now))
    }
    :pass(tenths) => {
      @now += 100ms * tenths
      @record(:time_passing, (_, _) => [])
    }
    :miss_turn => {
      @now += @room.turn_time
      @record(:turn_running_out, (room, now) => room.end_overdue_turn(now))
    }
    :miss_round => {
      // Even 70 wipes and every person's two missed turns take under five minutes.
      deadline = @now + 5m
      while @room.is_in_round() and @now < deadline { @take_step(:miss_turn) }
      expect not @room.is_in_round()
    }
  }

  while @room.due_move(@now) is some(move) {
    @record(:bot_moving(move), (room, now) => room.act(move.bot, move.action, now, 0))
    expect @events[@events.size - 1].is_accepted()
  }
}

fn Evening.type_line(edit self, id: ClientId, typed: Typed) {
  line = match typed {
    :wipe(spot) => "wipe {grid.spot_name(spot)}"
    :name(pick) => "name {@room.shortlist_names(id).get(pick) else "nobody"}"
    else => "{typed}"
  }

  :act(action) = command.parse(line.bytes) else panic("each of these is for the room")
  seed = @seed +% u64(@room.rounds_dealt)
  @record(:typing(id, action), (room, now) => room.act(id, action, now, seed))
}

fn Evening.record(edit self, cause: Cause, call: fn(edit Room, MonotonicTime) -> List<Message>) {
  before = copy @room
  sent = call(edit @room, @now)
  @events.push(Event { cause, now: @now, before, after: @room, sent })
}

fn Event.is_accepted(self) -> Bool { not @sent.any(message => message.text.starts_with("! ")) }

fn Room.any_person(self) -> ClientId? { @people().first()?.id }

// Whoever has the turn, if a round is under way.
fn Room.wiper(self) -> ClientId? {
  some(:turn(seat)) = @latest?.phase else return none
  @members.first_where(member => member.seat == seat)?.id
}

fn Room.shortlist_names(self, id: ClientId) -> List<Text> {
  seat = @members[@position(id)].seat else return []
  view = @game().view(seat)
  (view.remaining + view.crossed_off).map(face => face.name)
}

test "whatever people do, during a round nobody hears of a face that isn't on their list" (
  seed: u64,
  steps: List<Step>,
) {
  for Event { after: room, sent, .. } in play_out(3, [], seed, steps) {
    if not room.is_in_round() { continue }
    names = room.members.flat_map(member => room.shortlist_names(member.id))
    for message in sent {
      own = room.shortlist_names(message.to)
      words = message.text.replace(".", " ").replace(",", " ")
      for name in names {
        if words.words().has(name) { expect own.has(name) }
      }
    }
  }
}

const ann = ClientId(0)
const bob = ClientId(1)

// The people and then the bots, whose ids count from 0.
fn room_of(people: [Name], bots: [Skill] = []) -> Room {
  var room = Room("main", 1s)
  for at, name in people { _ = room.join(ClientId(at), name, Clock.monotonic()) }
  for at, skill in bots { _ = room.seat_bot(ann, ClientId(people.size + at), skill) }
  room
}

// The same room, once ann has started a round at `now`.
fn Room.started(self, now: MonotonicTime, seed: u64 = 1) -> Room {
  var room = copy self
  _ = room.act(ann, :start, now, seed)
  room
}

test "a bot's wipe falls due three seconds after its turn begins, however that happens" {
  began = Clock.monotonic()
  var room = room_of(["ann"], bots: [each(Skill.all)]).started(began)
  expect room.due_move(began + 1h) is none

  passed = began + 10s
  wrong = room.faces_left(0).filter(face => not room.faces_left(1).has(face))
  _ = match each("wipe", "wrong name", "leave", "time") {
    "wipe" => room.act(ann, :wipe(Path([0])), passed, 0)
    "wrong name" => room.act(ann, :name_face(wrong[0].name), passed, 0)
    "leave" => room.leave(ann, passed)
    else => room.end_overdue_turn(passed)
  }

  _ = room.join(ClientId(9), "cy", passed + 1s)
  expect room.due_move(passed + 3s - 1us) is none
  expect room.due_move(passed + 3s) is some(BotMove { action: :wipe(_), .. })
  expect not room.is_overdue(passed + 1h)
}

// Wipes one tile after another at time `now`, for whoever has the turn, until `is_done`.
fn Room.wipe_until(edit self, now: MonotonicTime, is_done: fn(Round) -> Bool) {
  while not is_done(@game()) {
    wiper = @wiper() else panic("the round is over")
    spot = @game().wall.shown.find_where(tile => tile is none) else panic("the wall is bare")
    _ = @act(wiper, :wipe(Path([Spot(spot)])), now, 0)
  }
}

fn Room.due_naming(self, now: MonotonicTime) -> Int? {
  if @due_move(now) is some(BotMove { bot, action: :name_face(_) }) { Int(bot) } else { none }
}

test "a bot waits at a bare wall, and nothing restarts its wait to name the face" {
  (skill, delay) = each((Skill.easy, 20s), (Skill.sharp, 5s))
  sure_at = Clock.monotonic() + 1m
  var room = room_of(["ann"], bots: [skill]).started(sure_at - 1m)
  room.wipe_until(sure_at, game => game.view(1).remaining.size == 1)
  room.wipe_until(sure_at + 1s, game => game.wall.is_all_shown())
  _ = room.end_overdue_turn(sure_at + 2s)
  _ = room.join(ClientId(9), "cy", sure_at + 2s)
  _ = room.leave(ann, sure_at + 3s)

  expect room.game().phase == :turn(1) and room.due_move(sure_at + delay - 1us) is none
  last_face = room.faces_left(1)[0]
  expect room.due_move(sure_at + delay)
    == BotMove { bot: ClientId(1), action: :name_face(last_face.name) }
}

test "of bots that are sure together, the sharper names first, and then the earlier seat" {
  now = Clock.monotonic()
  var room = room_of(["ann"], bots: [:easy, :sharp, :sharp]).started(now)
  room.wipe_until(now, game => game.wall.is_all_shown())
  expect room.due_naming(now + 1m) == 2

  // After three more deals, bot3 sits ahead of bot2.
  for _ in 0..3 {
    _ = room.act(ann, :name_face(room.faces_left(0)[0].name), now, 0)
    _ = room.act(ann, :start, now, 2)
    room.wipe_until(now, game => game.wall.is_all_shown())
  }

  expect room.members.map(member => member.name) == ["bot3", "ann", "bot1", "bot2"]
  expect room.due_naming(now + 1m) == 3
}

test "a wipe and a naming go in the order that they fell due, with the naming first at a tie" {
  (turn_began, namer) = each<(Duration, Int?)>((2s - 1us, none), (2s, 2), (2s + 1us, 2))
  now = Clock.monotonic()
  var room = room_of(["ann"], bots: [:easy, :sharp]).started(now)
  room.wipe_until(now, game => game.view(2).remaining.size == 1 and game.phase == :turn(0))
  _ = room.end_overdue_turn(now + turn_began)
  expect room.due_move(now + 1m) is not none and room.due_naming(now + 1m) == namer
}

// Makes the bots' moves that are due, as the hall does, and returns what ann is told.
fn Room.move_bots(edit self, now: MonotonicTime) -> Text {
  var told = ""
  while @due_move(now) is some(move) {
    for message in @act(move.bot, move.action, now, 0) {
      expect message.to != move.bot
      if message.to == ann { told.add(message.text) }
    }
  }

  told
}

// A room in which one wipe, at time `now`, has left both ann and a sharp bot with one face.
fn sure_together(now: MonotonicTime) -> Room {
  for seed in 0..100 {
    var room = room_of(["ann"], bots: [:sharp]).started(now, u64(seed))
    room.wipe_until(now, game => game.is_sure(0) or game.is_sure(1))
    if room.game().is_sure(0) and room.game().is_sure(1) { return room }
  }

  panic("no deal made them sure together")
}

test "a person can name the face ahead of a bot, whose wait doesn't carry into the next round" {
  now = Clock.monotonic()
  var room = sure_together(now)
  expect not room.move_bots(now + 4s).contains("named")
  _ = room.act(ann, :name_face(room.faces_left(0)[0].name), now + 4s, 0)
  expect room.game().phase == :won(0) and room.due_move(now + 1h) is none

  _ = room.act(ann, :start, now + 4s, 7)
  expect room.move_bots(now + 7s - 1us) == ""
  expect room.due_move(now + 1h) is some(BotMove { action: :wipe(_), .. })
}

test "looking and wiping don't hold up a bot that's sure" {
  now = Clock.monotonic()
  var room = sure_together(now)
  for second in 1..5 {
    _ = room.move_bots(now + 1s * second)
    _ = room.act(ann, :look, now + 1s * second, 0)
    _ = room.act(ann, :wipe(Path([Spot(70 - second)])), now + 1s * second, 0)
  }

  expect not room.move_bots(now + 5s - 1us).contains("named")
  expect room.move_bots(now + 5s).contains("In room main: ann, bot1 (sharp, 1 win).")
}

// The bots' clocks, as someone who could see every screen would keep them by NOTES.md.
data Timekeeper {
  turn: (Int, Int)? = none,
  turn_began: MonotonicTime,
  sure: Map<Text, MonotonicTime> = Map(),
}

fn Timekeeper.observe(edit self, room: Room, now: MonotonicTime) {
  if not room.is_in_round() {
    self = Timekeeper { turn_began: now }
    return
  }

  :turn(wiper) = room.game().phase else panic("a round is under way")
  turn = (Int(wiper), room.game().wall.shown.count(tile => tile is not none))
  if @turn != turn { (@turn, @turn_began) = (turn, now) }
  for member in room.members {
    seat = member.seat else continue
    if room.faces_left(seat).size == 1 { _ = @sure.get_or_insert(member.name, now) }
  }
}

// The id of the bot that should move, and whether it should name the face.
fn Timekeeper.due(self, room: Room, now: MonotonicTime) -> (ClientId, Bool)? {
  (wiper, shown) = try @turn
  var namings = List<(MonotonicTime, ClientId, Bool)>(), wipes = copy namings
  for member in room.members {
    (some(skill), some(seat)) = (member.skill, member.seat) else continue
    if not room.game().is_playing(seat) { continue }
    if @sure.get(member.name) is some(since) {
      namings.push((since + if skill == :sharp { 5s } else { 20s }, member.id, true))
    }

    if seat == wiper and shown < 70 { wipes.push((@turn_began + 3s, member.id, false)) }
  }

  (namings + wipes)
    .filter(move => move.0 <= now)
    .min_by(move => move.0)
    .map(move => (move.1, move.2))
}

test "whoever comes and goes, bots move on time, are never refused, and finish the round" (
  skills: (Skill, Skill),
  seed: u64,
  steps: Steps,
) {
  var keeper = Timekeeper { turn_began: Clock.monotonic() }
  events = play_out(1, [skills.0, skills.1], seed, [Step.play(23)] + steps + [:miss_round])
  for at, Event { cause, now, after: room, sent, .. } in events {
    if cause is :bot_moving(move) {
      expect sent.all(message => message.to != move.bot)
      expect room.is_in_round() == (move.action is :wipe(_))
    }

    // A bot moves next exactly if its move is due.
    keeper.observe(room, now)
    expect keeper.due(room, now) == match events.get(at + 1)?.cause {
      some(:bot_moving(move)) => some((move.bot, move.action is :name_face(_)))
      else => none
    }
  }
}

// What ann is sent when she does this.
fn Room.ann_does(edit self, action: Action) -> Text {
  sent = @act(ann, action, Clock.monotonic(), u64(@rounds_dealt))
  sent.filter(message => message.to == ann).map(message => message.text).join("")
}

// Only the rule that a bare wall leaves one face is needed to find it.
fn Room.true_face(self) -> gallery.Face {
  var bare = copy self
  bare.wipe_until(Clock.monotonic(), game => game.wall.is_all_shown())
  bare.faces_left(0)[0]
}

const d1: Spot = 3
const d9: Spot = 59

// A practice round in which Opal is on ann's list, and differs from the true face at D1 and D9.
fn dealt_with_opal() -> Room {
  for seed in 0..1000 {
    room = room_of(["ann"]).started(Clock.monotonic(), u64(seed))
    opal = room.faces_left(0).first_where(face => face.name == "Opal") else continue
    truth = room.true_face()
    if [d1, d9].all(spot => opal.portrait[spot] != truth.portrait[spot]) { return room }
  }

  panic("no deal had such an Opal")
}

test "the board keeps to the tile that crossed a face off, as the review does" {
  var room = dealt_with_opal()
  for spot in [d9, d1] {
    expect room.ann_does(:wipe(Path([spot]))).contains("Opal by D9")
  }

  expect room.ann_does(:look).contains("Opal by D9")
  _ = room.ann_does(:name_face(room.true_face().name))
  expect room.ann_does(:review_player("ann")).contains("Opal by D9")
}

// Each is like "Opal by D9".
fn reasons_on(text: Str) -> List<Text> {
  list = text.cut_text("Crossed off: ").1 else return []
  list.cut('.').0.split(',').map(reason => Text(reason.trim()))
}

type Sweeps = List<(Spot, Bool)> where it.size <= 20

test "every tile that a board ever gives is the one that the review gives" (
  seed: u64,
  sweeps: Sweeps,
) {
  var room = room_of(["ann"]).started(Clock.monotonic(), seed), given = Set<Text>()
  for (from, is_upward) in sweeps {
    // Up to three tiles of a column, so that the order of the path isn't always reading order.
    column = [0, 7, 14].filter_map(step => Spot.of(from + if is_upward { -step } else { step }))
    given.extend(reasons_on(room.ann_does(:wipe(Path(column)))))
  }

  _ = room.ann_does(:name_face(room.true_face().name))
  expect given == Set.of(reasons_on(room.ann_does(:review_player("ann"))))
}

const caveat = "This round's faces may not be counted until it's over.\n"

// The table that `id` is shown. Each row is given as its name and five numbers.
fn Room.score_seen_by(self, id: ClientId) -> List<Text> {
  var after = copy self
  [reply] = after.act(id, :score, Clock.monotonic(), 0) else panic("one message is sent")
  expect reply.to == id and after == self
  expect reply.text.ends_with("\n{caveat}") == @is_in_round()
  reply.text.trim_suffix(caveat).lines()[1..].map(line => line.words().list().join(" "))
}

fn Room.faces_left(self, seat: Seat) -> List<gallery.Face> { @game().view(seat).remaining }

// Wipes a tile that leaves each seat this many faces. Returns false if there's no such tile.
fn Room.wipe_leaving(edit self, id: ClientId, counts: [Int]) -> Bool {
  truth = @true_face()
  for spot in 0..grid.tile_count {
    left = List.filled_by(counts.size, seat => {
      @faces_left(seat).count(face => face.portrait[spot] == truth.portrait[spot])
    })

    if left == counts and @game().wall.shown[spot] is none {
      _ = @act(id, :wipe(Path([spot])), Clock.monotonic(), 0)
      return true
    }
  }

  false
}

// Deals a round in which these wipes can be made, and makes them.
fn Room.deal_and_wipe(edit self, wipes: [(ClientId, List<Int>)]) {
  for seed in 0..1000 {
    var room = copy self, made = 0
    _ = room.act(ann, :start, Clock.monotonic(), u64(seed))
    while made < wipes.size and room.wipe_leaving(wipes[made].0, wipes[made].1) { made += 1 }
    if made == wipes.size {
      self = room
      return
    }
  }

  panic("no deal allowed those wipes")
}

fn Room.guess(edit self, id: ClientId, is_right: Bool) {
  truth = @true_face()
  seat = @members[@position(id)].seat else panic("a watcher can't guess")
  face = @faces_left(seat).filter(it => (it == truth) == is_right)[0]
  _ = @act(id, :name_face(face.name), Clock.monotonic(), 0)
}

test "practice counts, once, and a refused wipe doesn't" {
  var room = room_of(["ann"])
  room.deal_and_wipe([(ann, [4]), (ann, [2]), (ann, [1])])
  shown = room.game().wall.shown.find_where(tile => tile is not none) else panic("she has wiped")
  expect room.ann_does(:wipe(Path([Spot(shown)]))).starts_with("! ")
  expect room.score_seen_by(ann) == ["ann 1 0 3 7 0"]
  room.guess(ann, is_right: true)
  expect room.score_seen_by(ann) == ["ann 1 1 3 7 0"]
  _ = room.ann_does(:review) + room.ann_does(:score)
  expect room.score_seen_by(ann) == ["ann 1 1 3 7 0"]

  room.deal_and_wipe([(ann, [5]), (ann, [3])])
  room.guess(ann, is_right: false)
  expect room.score_seen_by(ann) == ["ann 2 1 5 12 0"]
}

// ann has crossed off 4 of her faces and 2 of bob's, and then he has crossed off 3 of his own.
fn after_a_wipe_each() -> Room {
  var room = room_of(["ann", "bob"])
  room.deal_and_wipe([(ann, [4, 6]), (bob, [4, 3])])
  room
}

test "a win comes first in the score, and otherwise whoever gave less away" {
  var room = after_a_wipe_each(), won = copy room
  for id in [ann, bob] { room.guess(id, is_right: false) }
  expect room.score_seen_by(ann) == ["bob 1 0 1 3 0", "ann 1 0 1 4 2"]
  won.guess(ann, is_right: true)
  expect won.score_seen_by(ann) == ["ann 1 1 1 4 2", "bob 1 0 1 3 0"]
}

test "a leaver's row goes, and help that they were given still counts" {
  var room = after_a_wipe_each()
  _ = room.leave(bob, Clock.monotonic())
  _ = room.join(ClientId(2), "bob", Clock.monotonic())
  room.guess(ann, is_right: true)
  expect room.score_seen_by(ann) == ["ann 1 1 1 4 2", "bob 0 0 0 0 0"]
}

test "during a race, neither the score's numbers nor its order tell whom a wipe helped" {
  var room = after_a_wipe_each()
  _ = room.join(ClientId(2), "cy", Clock.monotonic())
  expect room.score_seen_by(ClientId(each(0..3)))
    == ["ann 1 0 1 0 0", "bob 1 0 1 0 0", "cy 0 0 0 0 0"]
}

// The score as NOTES.md tells it, kept move by move by someone who can see every screen. `held`
// is for the faces of the round that's under way, and `unrivaled` for those that are no secret.
data Line {
  rounds: Int = 0,
  wins: Int = 0,
  wipes: Int = 0,
  own: Int = 0,
  rivals: Int = 0,
  held_own: Int = 0,
  held_rivals: Int = 0,
  unrivaled: Int = 0,
}

data Scorekeeper { lines: Map<ClientId, Line> = Map() }

fn Room.faces_of(self, id: ClientId) -> Int {
  @faces_left(@members[@position(id)].seat else panic("a watcher has none")).size
}

fn Event.mover(self) -> ClientId {
  match @cause {
    :typing(id, _) => id
    :bot_moving(move) => move.bot
    else => panic("nobody made a move")
  }
}

fn Scorekeeper.observe(edit self, event: Event) {
  (before, after) = (event.before, event.after)
  @lines.retain((id, _) => after.members.any(member => member.id == id))
  for member in after.members {
    is_dealt_in = after.rounds_dealt > before.rounds_dealt and after.is_playing(member.id)
    @lines.get_or_insert(member.id, Line {}).rounds += Int(is_dealt_in)
  }

  if not before.is_in_round() { return }
  if before.game().wall != after.game().wall {
    still_in = before.members.map(member => member.id).filter(id => before.is_playing(id))
    gone = still_in.map(id => (id, before.faces_of(id) - after.faces_of(id)))
    mover = event.mover()
    edit line = @lines.get_or_insert(mover, Line {})
    line.wipes += 1
    for (id, count) in gone {
      if id == mover { line.held_own += count } else { line.held_rivals += count }
      if still_in == [mover] { line.unrivaled += count }
    }
  }

  if after.game().phase is :won(_) { @lines.get_or_insert(event.mover(), Line {}).wins += 1 }
  if after.is_in_round() { return }
  for id, line in copy @lines {
    (own, rivals) = (line.own + line.held_own, line.rivals + line.held_rivals)
    @lines[id] = Line { rounds: line.rounds, wins: line.wins, wipes: line.wipes, own, rivals }
  }
}

fn Scorekeeper.table_for(self, room: Room, asker: ClientId) -> List<Text> {
  var rows = List<(Int, Int, Text)>()
  for member in room.members {
    line = @lines.get(member.id) else panic("everyone has a line")
    own = line.own + if member.id == asker { line.unrivaled } else { 0 }
    text = "{member.name} {line.rounds} {line.wins} {line.wipes} {own} {line.rivals}"
    ahead = rows.count(row => (row.0, row.1) >= (line.wins, own - line.rivals))
    rows.insert(ahead, (line.wins, own - line.rivals, text))
  }

  rows.map(row => row.2)
}

test "whoever comes and goes, the score agrees with one that's kept move by move" (
  seed: u64,
  steps: Steps,
) {
  var keeper = Scorekeeper {}
  for event in play_out(2, [], seed, steps) {
    keeper.observe(event)
    for person in event.after.people() {
      expect event.after.score_seen_by(person.id) == keeper.table_for(event.after, person.id)
    }
  }
}

// Who is in line and who is away, as someone who follows NOTES.md would note it down.
data Register {
  line: List<Text> = [],
  bots: List<Text> = [],  // in the order that they were seated
  away: Set<Text> = Set(),
  first_wiper: Text? = none,
  rounds: Map<Text, Int> = Map(),
}

fn Register.add(edit self, name: Str) {
  @line.push(name)
  @rounds[name] = 0
}

fn Register.remove(edit self, name: Str) {
  @line.retain(other => other != name)
  @bots.retain(other => other != name)
  @away.swap_remove(name)
  if @first_wiper == name { @first_wiper = none }
}

// Returns the order of the new round.
fn Register.deal(edit self) -> List<Text> {
  if @first_wiper is some(last) { @line = @line.filter(name => name != last) + [last] }
  order = @line.filter(name => not @away.has(name))
  @first_wiper = order[0]
  for name in order { @rounds.increment(name) }
  order
}

fn Register.observe(edit self, event: Event) {
  match event.cause {
    :joining(name) => {
      if @line.size == 6 and @bots.last() is some(newest) { @remove(newest) }
      if @line.size < 6 { @add(name) }
    }
    :leaving(name) => @remove(name)
    :seating_bot => if @line.size < 6 {
      name = List.filled_by(6, at => "bot{at + 1}").filter(it => not @line.has(it))[0]
      @add(name)
      @bots.push(name)
    }
    :dismissing(name) => if not event.before.is_in_round() { @remove(name) }
    :typing(id, action) => @hear(event, id, action)
    :turn_running_out => if event.before.game().phase is :turn(seat) {
      wiper = event.before.game().player_name(seat)
      if not @bots.has(wiper) { @away.add(wiper) }
    }
    :bot_moving(_) | :time_passing => {}
  }
}

fn Register.hear(edit self, event: Event, id: ClientId, action: Action) {
  (room, sent, is_accepted) = (event.after, event.sent, event.is_accepted())
  name = "p{Int(id)}"
  if action is :back {
    expect is_accepted == @away.has(name)
    expect sent.map(it => it.to) == if is_accepted { room.people().map(it => it.id) } else { [id] }
    expect sent.all(message => (message.text == "{name} is back.\n") == is_accepted)
  }

  if is_accepted and action is :back | :wipe(_) | :name_face(_) | :start { @away.swap_remove(name) }
  if is_accepted and action is :start {
    order = @deal()
    expect sent.any(message => message.text.contains("The order is {order.join(", ")}. "))
    for member in room.members { expect room.is_playing(member.id) == order.has(member.name) }
  }
}

fn Register.expect_shown(self, room: Room, sent: [Message]) {
  labels = screen.roll_call(room.name, room.labels())
    .replace("\n", " ")
    .replace("(away, ", "(away) ")
    .replace(".", ",")
  expect room.members.map(member => member.name) == @line
  for name in @line { expect labels.contains(" {name} (away)") == @away.has(name) }
  for row in room.score_rows(none) { expect @rounds.get(row.name) == row.tally.rounds }

  for message in sent {
    is_prompt = ["Your turn.", "Waiting for", "Type start for"].any(it => message.text.contains(it))
    is_away = @away.has("p{Int(message.to)}")
    expect message.text.ends_with("\nYou're away. Type back to be dealt in.\n")
      == (is_prompt and is_away)
    expect not (is_away and message.text.contains("You'll be dealt"))
  }
}

test "whatever people do, just those who aren't away are dealt in, in the order of the line" (
  seed: u64,
  steps: Steps,
) {
  var register = Register {}
  for event in play_out(3, [], seed, steps + [:miss_round, :types(0, :start)]) {
    register.observe(event)
    register.expect_shown(event.after, event.sent)
  }
}

test "sitting a round out takes nothing off the score, and adds nothing" {
  var room = after_a_wipe_each()
  room.guess(bob, is_right: true)
  _ = room.ann_does(:start)
  _ = room.end_overdue_turn(Clock.monotonic() + 2m)
  room.guess(ann, is_right: false)
  _ = room.end_overdue_turn(Clock.monotonic() + 4m)
  expect room.ann_does(:who) == "In room main: bob (away, 1 win), ann.\n"

  for rounds in 3..6 {
    _ = room.ann_does(:start)
    room.guess(ann, is_right: false)
    expect room.score_seen_by(bob) == ["bob 2 1 1 3 0", "ann {rounds} 0 1 4 2"]
  }
}

test "during a round, the score says why a wipe's faces are missing" {
  var room = room_of(["ann", "bob"]), practice = room_of(["ann"])
  room.deal_and_wipe([(ann, [5, 3])])
  _ = room.join(ClientId(2), "cy", Clock.monotonic())
  for asker in [ann, bob, ClientId(2)] {
    expect room.act(asker, :score, Clock.monotonic(), 0)[0].text == """
      Player  rounds  wins  wipes  for themselves  for rivals
      ann          1     0      1               0           0
      bob          1     0      0               0           0
      cy           0     0      0               0           0
      {caveat}
      """
  }

  _ = practice.ann_does(:start)
  expect practice.ann_does(:score).ends_with(caveat)
  room.guess(ann, is_right: true)
  expect room.score_seen_by(ann) == ["ann 1 1 1 3 5", "bob 1 0 0 0 0", "cy 0 0 0 0 0"]
  expect not room.ann_does(:score).contains(caveat)
}
