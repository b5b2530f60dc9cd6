import ./grid { Spot }

type Visitor = Int where 0 <= it < 8
type Pick = Int where 0 <= it < 8
type Step = who | leave | start | look | review | wipe(Spot) | name(Pick) | wait

fn Room.shortlist_names(self, id: ClientId) -> List<Text> {
  seat = @members[@position(id)].seat else return []
  view = @game().view(seat)
  (view.remaining + view.crossed_off).map(face => face.name)
}

// A visitor who isn't in the room tries to join it instead.
fn Room.take_step(edit self, id: ClientId, step: Step, now: MonotonicTime) -> List<Message> {
  if not @members.any(member => member.id == id) {
    return @join(id, "p{Int(id)}") catch _ { [] }
  }

  action: Action = match step {
    :leave => return @leave(id, now)
    :wait => return @end_overdue_turn(now + 1h)
    :who => :who
    :start => :start
    :look => :look
    :review => :review
    :wipe(spot) => :wipe(Path([spot]))
    :name(pick) => :name_face(@shortlist_names(id).get(pick) else "nobody")
  }

  @act(id, action, now, u64(@rounds_dealt))
}

test "whatever people do, during a round nobody hears of a face that isn't on their list" (
  steps: List<(Visitor, Step)>,
) {
  var room = Room("main", 2m)
  now = Clock.monotonic()
  for id in 0..3 { _ = room.join(ClientId(id), "p{id}") }
  _ = room.act(ClientId(0), :start, now, 99)

  for (visitor, step) in steps {
    for message in room.take_step(ClientId(visitor), step, now) {
      own = room.shortlist_names(message.to)
      if not room.is_in_round() { continue }
      words = message.text.replace(".", " ").replace(",", " ")
      for member in room.members {
        for name in room.shortlist_names(member.id) {
          if words.words().has(name) { expect own.has(name) }
        }
      }
    }
  }
}

const ann = ClientId(0)

// ann and then the bots, whose ids count from 1, in a round that began at `began`.
fn dealt_with_bots(skills: [Skill], began: MonotonicTime, seed: u64 = 1) -> Room {
  var room = Room("main", 1s)
  _ = room.join(ann, "ann")
  for at, skill in skills { _ = room.seat_bot(ann, ClientId(at + 1), skill) }
  _ = room.act(ann, :start, began, seed)
  room
}

test "a bot's wipe falls due three seconds after its turn begins, however that happens" {
  began = Clock.monotonic()
  var room = dealt_with_bots([each(Skill.all)], began)
  expect room.due_move(began + 1h) is none

  passed = began + 10s
  wrong = room.game().view(0).remaining.filter(face => not room.game().view(1).remaining.has(face))
  _ = match each("wipe", "wrong name", "leave", "time") {
    "wipe" => room.act(ann, :wipe(Path([0])), passed, 0)
    "wrong name" => room.act(ann, :name_face(wrong[0].name), passed, 0)
    "leave" => room.leave(ann, passed)
    else => room.end_overdue_turn(passed)
  }

  _ = room.join(ClientId(9), "cy")
  expect room.due_move(passed + 3s - 1us) is none
  expect room.due_move(passed + 3s) is some(BotMove { action: :wipe(_), .. })
  expect not room.is_overdue(passed + 1h)
}
