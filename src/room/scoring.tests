import ../grid { Spot }

const caveat = "This round's faces may not be counted until it's over.\n"

// The table that `id` is shown. Each row is given as its name and five numbers.
fn Room.score_seen_by(self, id: ClientId) -> List<Text> {
  var after = copy self
  [reply] = after.act(id, :score, Clock.monotonic(), 0) else panic("one message is sent")
  expect reply.to == id and after == self
  expect reply.text.ends_with("\n{caveat}") == @is_in_round()
  reply.text.trim_suffix(caveat).lines()[1..].map(line => line.words().list().join(" "))
}

// Wipes a tile that leaves each seat this many faces. Returns false if there's no such tile.
fn Room.wipe_leaving(edit self, id: ClientId, counts: [Int]) -> Bool {
  truth = @true_face()
  for spot in 0..grid.tile_count {
    left = List.filled_by(counts.size, seat => {
      @faces_left(seat).count(face => face.portrait[spot] == truth.portrait[spot])
    })

    if left == counts and @game().wall.shown[spot] is none {
      _ = @act(id, :wipe(Path([spot])), Clock.monotonic(), 0)
      return true
    }
  }

  false
}

// Deals a round in which these wipes can be made, and makes them.
fn Room.deal_and_wipe(edit self, wipes: [(ClientId, List<Int>)]) {
  for seed in 0..1000 {
    var room = copy self, made = 0
    _ = room.act(ann, :start, Clock.monotonic(), u64(seed))
    while made < wipes.size and room.wipe_leaving(wipes[made].0, wipes[made].1) { made += 1 }
    if made == wipes.size {
      self = room
      return
    }
  }

  panic("no deal allowed those wipes")
}

fn Room.guess(edit self, id: ClientId, is_right: Bool) {
  truth = @true_face()
  seat = @members[@position(id)].seat else panic("a watcher can't guess")
  face = @faces_left(seat).filter(it => (it == truth) == is_right)[0]
  _ = @act(id, :name_face(face.name), Clock.monotonic(), 0)
}

test "practice counts, once, and a refused wipe doesn't" {
  var room = room_of(["ann"])
  room.deal_and_wipe([(ann, [4]), (ann, [2]), (ann, [1])])
  shown = room.game().wall.shown.find_where(tile => tile is not none) else panic("she has wiped")
  expect room.ann_does(:wipe(Path([Spot(shown)]))).starts_with("! ")
  expect room.score_seen_by(ann) == ["ann 1 0 3 7 0"]
  room.guess(ann, is_right: true)
  expect room.score_seen_by(ann) == ["ann 1 1 3 7 0"]
  _ = room.ann_does(:review) + room.ann_does(:score)
  expect room.score_seen_by(ann) == ["ann 1 1 3 7 0"]

  room.deal_and_wipe([(ann, [5]), (ann, [3])])
  room.guess(ann, is_right: false)
  expect room.score_seen_by(ann) == ["ann 2 1 5 12 0"]
}

// ann has crossed off 4 of her faces and 2 of bob's, and then he has crossed off 3 of his own.
fn after_a_wipe_each() -> Room {
  var room = room_of(["ann", "bob"])
  room.deal_and_wipe([(ann, [4, 6]), (bob, [4, 3])])
  room
}

test "a win comes first in the score, and otherwise whoever gave less away" {
  var room = after_a_wipe_each(), won = copy room
  for id in [ann, bob] { room.guess(id, is_right: false) }
  expect room.score_seen_by(ann) == ["bob 1 0 1 3 0", "ann 1 0 1 4 2"]
  won.guess(ann, is_right: true)
  expect won.score_seen_by(ann) == ["ann 1 1 1 4 2", "bob 1 0 1 3 0"]
}

test "a leaver's row goes, and help that they were given still counts" {
  var room = after_a_wipe_each()
  _ = room.leave(bob, Clock.monotonic())
  _ = room.join(ClientId(2), "bob", Clock.monotonic())
  room.guess(ann, is_right: true)
  expect room.score_seen_by(ann) == ["ann 1 1 1 4 2", "bob 0 0 0 0 0"]
}

test "during a race, neither the score's numbers nor its order tell whom a wipe helped" {
  var room = after_a_wipe_each()
  _ = room.join(ClientId(2), "cy", Clock.monotonic())
  expect room.score_seen_by(ClientId(each(0..3)))
    == ["ann 1 0 1 0 0", "bob 1 0 1 0 0", "cy 0 0 0 0 0"]
}

test "during a round, the score says why a wipe's faces are missing" {
  var room = room_of(["ann", "bob"]), practice = room_of(["ann"])
  room.deal_and_wipe([(ann, [5, 3])])
  _ = room.join(ClientId(2), "cy", Clock.monotonic())
  for asker in [ann, bob, ClientId(2)] {
    expect room.act(asker, :score, Clock.monotonic(), 0)[0].text == """
      Player  rounds  wins  wipes  for themselves  for rivals
      ann          1     0      1               0           0
      bob          1     0      0               0           0
      cy           0     0      0               0           0
      {caveat}
      """
  }

  _ = practice.ann_does(:start)
  expect practice.ann_does(:score).ends_with(caveat)
  room.guess(ann, is_right: true)
  expect room.score_seen_by(ann) == ["ann 1 1 1 3 5", "bob 1 0 0 0 0", "cy 0 0 0 0 0"]
  expect not room.ann_does(:score).contains(caveat)
}

test "sitting a round out takes nothing off the score, and adds nothing" {
  var room = after_a_wipe_each()
  room.guess(bob, is_right: true)
  _ = room.ann_does(:start)
  _ = room.end_overdue_turn(Clock.monotonic() + 2m)
  room.guess(ann, is_right: false)
  _ = room.end_overdue_turn(Clock.monotonic() + 4m)
  expect room.ann_does(:who) == "In room main: bob (away, 1 win), ann.\n"

  for rounds in 3..6 {
    _ = room.ann_does(:start)
    room.guess(ann, is_right: false)
    expect room.score_seen_by(bob) == ["bob 2 1 1 3 0", "ann {rounds} 0 1 4 2"]
  }
}

// The score as NOTES.md tells it, kept move by move by someone who can see every screen. `held`
// is for the faces of the round that's under way, and `unrivaled` for those that are no secret.
data Line {
  rounds: Int = 0,
  wins: Int = 0,
  wipes: Int = 0,
  own: Int = 0,
  rivals: Int = 0,
  held_own: Int = 0,
  held_rivals: Int = 0,
  unrivaled: Int = 0,
}

data Scorekeeper { lines: Map<ClientId, Line> = Map() }

fn Room.faces_of(self, id: ClientId) -> Int {
  @faces_left(@members[@position(id)].seat else panic("a watcher has none")).size
}

fn Event.mover(self) -> ClientId {
  match @cause {
    :typing(id, _) => id
    :bot_moving(move) => move.bot
    else => panic("nobody made a move")
  }
}

fn Scorekeeper.observe(edit self, event: Event) {
  (before, after) = (event.before, event.after)
  @lines.retain((id, _) => after.members.any(member => member.id == id))
  for member in after.members {
    is_dealt_in = after.rounds_dealt > before.rounds_dealt and after.is_playing(member.id)
    @lines.get_or_insert(member.id, Line {}).rounds += Int(is_dealt_in)
  }

  if not before.is_in_round() { return }
  if before.game().wall != after.game().wall {
    still_in = before.members.map(member => member.id).filter(id => before.is_playing(id))
    gone = still_in.map(id => (id, before.faces_of(id) - after.faces_of(id)))
    mover = event.mover()
    edit line = @lines.get_or_insert(mover, Line {})
    line.wipes += 1
    for (id, count) in gone {
      if id == mover { line.held_own += count } else { line.held_rivals += count }
      if still_in == [mover] { line.unrivaled += count }
    }
  }

  if after.game().phase is :won(_) { @lines.get_or_insert(event.mover(), Line {}).wins += 1 }
  if after.is_in_round() { return }
  for id, line in copy @lines {
    (own, rivals) = (line.own + line.held_own, line.rivals + line.held_rivals)
    @lines[id] = Line { rounds: line.rounds, wins: line.wins, wipes: line.wipes, own, rivals }
  }
}

fn Scorekeeper.table_for(self, room: Room, asker: ClientId) -> List<Text> {
  var rows = List<(Int, Int, Text)>()
  for member in room.members {
    line = @lines.get(member.id) else panic("everyone has a line")
    own = line.own + if member.id == asker { line.unrivaled } else { 0 }
    text = "{member.name} {line.rounds} {line.wins} {line.wipes} {own} {line.rivals}"
    ahead = rows.count(row => (row.0, row.1) >= (line.wins, own - line.rivals))
    rows.insert(ahead, (line.wins, own - line.rivals, text))
  }

  rows.map(row => row.2)
}

test "whoever comes and goes, the score agrees with one that's kept move by move" (
  seed: u64,
  steps: Steps,
) {
  var keeper = Scorekeeper {}
  for event in play_out(2, [], seed, steps) {
    keeper.observe(event)
    for person in event.after.people() {
      expect event.after.score_seen_by(person.id) == keeper.table_for(event.after, person.id)
    }
  }
}
