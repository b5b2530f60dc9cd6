import ./grid { Spot }

type Visitor = Int where 0 <= it < 8
type Pick = Int where 0 <= it < 8
type Step = who | leave | start | look | review | wipe(Spot) | name(Pick) | wait

fn Room.shortlist_names(self, id: ClientId) -> List<Text> {
  seat = @members[@position(id)].seat else return []
  view = @game().view(seat)
  (view.remaining + view.crossed_off).map(face => face.name)
}

// A visitor who isn't in the room tries to join it instead.
fn Room.take_step(edit self, id: ClientId, step: Step, now: MonotonicTime) -> List<Message> {
  if not @members.any(member => member.id == id) {
    return @join(id, "p{Int(id)}") catch _ { [] }
  }

  action: Action = match step {
    :leave => return @leave(id, now)
    :wait => return @end_overdue_turn(now + 1h)
    :who => :who
    :start => :start
    :look => :look
    :review => :review
    :wipe(spot) => :wipe(Path([spot]))
    :name(pick) => :name_face(@shortlist_names(id).get(pick) else "nobody")
  }

  @act(id, action, now, u64(@rounds_dealt))
}

test "whatever people do, during a round nobody hears of a face that isn't on their list" (
  steps: List<(Visitor, Step)>,
) {
  var room = Room("main", 2m)
  now = Clock.monotonic()
  for id in 0..3 { _ = room.join(ClientId(id), "p{id}") }
  _ = room.act(ClientId(0), :start, now, 99)

  for (visitor, step) in steps {
    for message in room.take_step(ClientId(visitor), step, now) {
      own = room.shortlist_names(message.to)
      if not room.is_in_round() { continue }
      words = message.text.replace(".", " ").replace(",", " ")
      for member in room.members {
        for name in room.shortlist_names(member.id) {
          if words.words().has(name) { expect own.has(name) }
        }
      }
    }
  }
}
