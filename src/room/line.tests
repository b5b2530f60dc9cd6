// Who is in line and who is away, as someone who follows NOTES.md would note it down.
data Register {
  line: List<Text> = [],
  bots: List<Text> = [],  // in the order that they were seated
  away: Set<Text> = Set(),
  first_wiper: Text? = none,
  rounds: Map<Text, Int> = Map(),
}

fn Register.add(edit self, name: Str) {
  @line.push(name)
  @rounds[name] = 0
}

fn Register.remove(edit self, name: Str) {
  @line.retain(other => other != name)
  @bots.retain(other => other != name)
  @away.swap_remove(name)
  if @first_wiper == name { @first_wiper = none }
}

// Returns the order of the new round.
fn Register.deal(edit self) -> List<Text> {
  if @first_wiper is some(last) { @line = @line.filter(name => name != last) + [last] }
  order = @line.filter(name => not @away.has(name))
  @first_wiper = order[0]
  for name in order { @rounds.increment(name) }
  order
}

fn Register.observe(edit self, event: Event) {
  match event.cause {
    :joining(name) => {
      if @line.size == 6 and @bots.last() is some(newest) { @remove(newest) }
      if @line.size < 6 { @add(name) }
    }
    :leaving(name) => @remove(name)
    :seating_bot => if @line.size < 6 {
      name = List.filled_by(6, at => "bot{at + 1}").filter(it => not @line.has(it))[0]
      @add(name)
      @bots.push(name)
    }
    :dismissing(name) => if not event.before.is_in_round() { @remove(name) }
    :typing(id, action) => @hear(event, id, action)
    :turn_running_out => if event.before.game().phase is :turn(seat) {
      wiper = event.before.game().player_name(seat)
      if not @bots.has(wiper) { @away.add(wiper) }
    }
    :bot_moving(_) | :time_passing => {}
  }
}

fn Register.hear(edit self, event: Event, id: ClientId, action: Action) {
  (room, sent, is_accepted) = (event.after, event.sent, event.is_accepted())
  name = "p{Int(id)}"
  if action is :back {
    expect is_accepted == @away.has(name)
    expect sent.map(it => it.to) == if is_accepted { room.people().map(it => it.id) } else { [id] }
    expect sent.all(message => (message.text == "{name} is back.\n") == is_accepted)
  }

  if is_accepted and action is :back | :wipe(_) | :name_face(_) | :start { @away.swap_remove(name) }
  if is_accepted and action is :start {
    order = @deal()
    expect sent.any(message => message.text.contains("The order is {order.join(", ")}. "))
    for member in room.members { expect room.is_playing(member.id) == order.has(member.name) }
  }
}

fn Register.expect_shown(self, room: Room, sent: [Message]) {
  labels = screen.roll_call(room.name, room.labels())
    .replace("\n", " ")
    .replace("(away, ", "(away) ")
    .replace(".", ",")
  expect room.members.map(member => member.name) == @line
  for name in @line { expect labels.contains(" {name} (away)") == @away.has(name) }
  for row in room.score_rows(none) { expect @rounds.get(row.name) == row.tally.rounds }

  for message in sent {
    is_prompt = ["Your turn.", "Waiting for", "Type start for"].any(it => message.text.contains(it))
    is_away = @away.has("p{Int(message.to)}")
    expect message.text.ends_with("\nYou're away. Type back to be dealt in.\n")
      == (is_prompt and is_away)
    expect not (is_away and message.text.contains("You'll be dealt"))
  }
}

test "whatever people do, just those who aren't away are dealt in, in the order of the line" (
  seed: u64,
  steps: Steps,
) {
  var register = Register {}
  for event in play_out(3, [], seed, steps + [:miss_round, :types(0, :start)]) {
    register.observe(event)
    register.expect_shown(event.after, event.sent)
  }
}
