// Helpers for the tests in room/, which are beside the part that they're about.
import ./gallery
import ./grid { Spot }

const ann = ClientId(0)
const bob = ClientId(1)

// The people and then the bots, whose ids count from 0.
fn room_of(people: [Name], bots: [Skill] = []) -> Room {
  var room = Room("main", 1s)
  for at, name in people { _ = room.join(ClientId(at), name, Clock.monotonic()) }
  for at, skill in bots { _ = room.seat_bot(ann, ClientId(people.size + at), skill) }
  room
}

// The same room, once ann has started a round at `now`.
fn Room.started(self, now: MonotonicTime, seed: u64 = 1) -> Room {
  var room = copy self
  _ = room.act(ann, :start, now, seed)
  room
}

// What ann is sent when she does this.
fn Room.ann_does(edit self, action: Action) -> Text {
  sent = @act(ann, action, Clock.monotonic(), u64(@rounds_dealt))
  sent.filter(message => message.to == ann).map(message => message.text).join("")
}

// Wipes one tile after another at time `now`, for whoever has the turn, until `is_done`.
fn Room.wipe_until(edit self, now: MonotonicTime, is_done: fn(Round) -> Bool) {
  while not is_done(@game()) {
    wiper = @wiper() else panic("the round is over")
    spot = @game().wall.shown.find_where(tile => tile is none) else panic("the wall is bare")
    _ = @act(wiper, :wipe(Path([Spot(spot)])), now, 0)
  }
}

// Whoever has the turn, if a round is under way.
fn Room.wiper(self) -> ClientId? {
  some(:turn(seat)) = @latest?.phase else return none
  @members.first_where(member => member.seat == seat)?.id
}

fn Room.any_person(self) -> ClientId? { @people().first()?.id }

fn Room.faces_left(self, seat: Seat) -> List<gallery.Face> { @game().view(seat).remaining }

fn Room.shortlist_names(self, id: ClientId) -> List<Text> {
  seat = @members[@position(id)].seat else return []
  view = @game().view(seat)
  (view.remaining + view.crossed_off).map(face => face.name)
}

// Only the rule that a bare wall leaves one face is needed to find it.
fn Room.true_face(self) -> gallery.Face {
  var bare = copy self
  bare.wipe_until(Clock.monotonic(), game => game.wall.is_all_shown())
  bare.faces_left(0)[0]
}

type Visitor = Int where 0 <= it < 8
type Pick = Int where 0 <= it < 8
type Tenths = Int where 0 <= it <= 60

// `name` picks a face from the typist's own list.
type Typed = who | score | start | back | look | review | wipe(Spot) | name(Pick)

// All that a random test can make happen in a room. Visitor 3 is called p3. Most of what visitors
// type is refused, so `play` and `guess` are there to move the game along.
type Step =
  | types(Visitor, Typed)  // A visitor who isn't in the room tries to join it instead.
  | comes_or_goes(Visitor)
  | play(Spot)   // Whoever has the turn wipes, or between rounds someone starts one.
  | guess(Pick)  // Whoever has the turn names a face.
  | seat_bot(Skill)
  | dismiss(Pick)
  | pass(Tenths)  // Bots move as time passes, but the turn clock isn't read.
  | miss_turn     // A turn's time passes, and the turn clock is read.
  | miss_round    // The same, until the round is over.

type Steps = List<Step> where it.size <= 60

type Cause =
  | joining(Name)
  | leaving(Name)
  | typing(ClientId, Action)
  | seating_bot
  | dismissing(Name)
  | bot_moving(BotMove)
  | time_passing
  | turn_running_out

// One call of the room, or one step of the clock.
data Event { cause: Cause, now: MonotonicTime, before: Room, after: Room, sent: List<Message> }

// Starts a round among this many people and these bots, and then takes the steps. Each test checks
// the events against a model of its own.
fn play_out(people: Int, bots: [Skill], seed: u64, steps: [Step]) -> List<Event> {
  var evening = Evening { room: room_of([]), now: Clock.monotonic(), seed }
  for at in 0..people { evening.take_step(:comes_or_goes(at)) }
  for skill in bots { evening.take_step(:seat_bot(skill)) }
  evening.take_step(:types(0, :start))
  for step in steps { evening.take_step(step) }
  evening.events
}

data Evening { room: Room, now: MonotonicTime, seed: u64, events: List<Event> = [] }

fn Evening.take_step(edit self, step: Step) {
  match step {
    :types(visitor, _) | :comes_or_goes(visitor) if not @room.member_ids().has(ClientId(visitor)) =>
      @record(:joining("p{visitor}"), (room, now) => {
        room.join(ClientId(visitor), "p{visitor}", now) catch _ { [] }
      })
    :types(visitor, typed) => @type_line(ClientId(visitor), typed)
    :comes_or_goes(visitor) =>
      @record(:leaving("p{visitor}"), (room, now) => room.leave(ClientId(visitor), now))
    :play(spot) => if @room.wiper() is some(wiper) {
      @type_line(wiper, :wipe(spot))
    } else if @room.any_person() is some(starter) {
      @type_line(starter, :start)
    }
    :guess(pick) => if @room.wiper() is some(wiper) { @type_line(wiper, :name(pick)) }
    :seat_bot(skill) => if @room.any_person() is some(asker) {
      id = ClientId(10 + @events.size)
      @record(:seating_bot, (room, _) => room.seat_bot(asker, id, skill))
    }
    :dismiss(number) => if @room.any_person() is some(asker) {
      @record(:dismissing("bot{number}"), (room, now) => room.dismiss(asker, "bot{number}", now))
    }
    :pass(tenths) => {
      @now += 100ms * tenths
      @record(:time_passing, (_, _) => [])
    }
    :miss_turn => {
      @now += @room.turn_time
      @record(:turn_running_out, (room, now) => room.end_overdue_turn(now))
    }
    :miss_round => {
      // Even 70 wipes and every person's two missed turns take under five minutes.
      deadline = @now + 5m
      while @room.is_in_round() and @now < deadline { @take_step(:miss_turn) }
      expect not @room.is_in_round()
    }
  }

  while @room.due_move(@now) is some(move) {
    @record(:bot_moving(move), (room, now) => room.act(move.bot, move.action, now, 0))
    expect @events[@events.size - 1].is_accepted()
  }
}

fn Evening.type_line(edit self, id: ClientId, typed: Typed) {
  line = match typed {
    :wipe(spot) => "wipe {grid.spot_name(spot)}"
    :name(pick) => "name {@room.shortlist_names(id).get(pick) else "nobody"}"
    else => "{typed}"
  }

  :act(action) = command.parse(line.bytes) else panic("each of these is for the room")
  seed = @seed +% u64(@room.rounds_dealt)
  @record(:typing(id, action), (room, now) => room.act(id, action, now, seed))
}

fn Evening.record(edit self, cause: Cause, call: fn(edit Room, MonotonicTime) -> List<Message>) {
  before = copy @room
  sent = call(edit @room, @now)
  @events.push(Event { cause, now: @now, before, after: @room, sent })
}

fn Event.is_accepted(self) -> Bool { not @sent.any(message => message.text.starts_with("! ")) }
