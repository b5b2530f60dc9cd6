test "a client that falls behind is cut off, and the others lose nothing" {
  var state = Hall { turn_time: 2m }, tx = Tx.for_test()
  slow = state.join(edit tx, "slow", "main")
  quick = state.join(edit tx, "quick", "main")
  _ = state.take_outbox(quick)
  for _ in 0..5_000 {
    state.leave(edit tx, state.join(edit tx, "passerby1234", "main"))
    expect state.take_outbox(quick) == Outbox { text: "passerby1234 joined.\npasserby1234 left.\n" }
  }

  outbox = state.take_outbox(slow)
  expect outbox.is_last and outbox.text.ends_with("\nYou fell too far behind.\n")
  expect outbox.text.size < max_outbox_size + 100
}

test "nothing is kept of a room once everyone has left" {
  var state = Hall { turn_time: 2m }, tx = Tx.for_test()
  id = state.join(edit tx, "ann", "attic")
  if each(false, true) { state.seat_bot(edit tx, id, :sharp) }
  state.act(edit tx, id, :start)
  state.leave(edit tx, id)
  state.catch_up(edit tx, "attic")
  expect state.rooms.is_empty() and state.clients.is_empty()
}

// Has `ids[0]` deal a round, and everyone guess until it's over. Returns the names on each list.
fn Hall.play_round(edit self, edit tx: Tx, ids: [ClientId]) -> List<List<Text>> {
  for id in ids { _ = @take_outbox(id) }
  @act(edit tx, ids[0], :start)

  var lists = List<List<Text>>()
  for id in ids {
    lines = @take_outbox(id).text.lower_ascii().lines().map(line => Text(line))
    var names = List<Text>()
    for at, line in lines {
      if line.contains("a  b  c") { names.extend(lines[at - 1].words().map(word => Text(word))) }
    }

    expect names.last_items(2) == ["the", "wall"]
    lists.push(names.first_items(names.size - 2))
  }

  for at, id in ids { @act(edit tx, id, :name_face(lists[at][0])) }
  lists
}

test "no name comes back in a room's next round, whoever comes and goes or deals elsewhere" {
  var state = Hall { turn_time: 2m }, tx = Tx.for_test(), previous = Set<Text>()
  var ids = List.filled_by(6, at => state.join(edit tx, "p{at}", "main"))
  loner = state.join(edit tx, "loner", "attic")
  for round in 0..200 {
    lists = state.play_round(edit tx, ids)
    for names in lists {
      expect Set.of(names).size == 8 and names.size == 8
      expect names.all(name => 3 <= name.size <= 4 and name.bytes.all(b => b.is_letter()))
      expect names.filter(name => previous.has(name)) == []
    }

    previous = Set.of(lists.flat_map(names => names))
    if round % 2 == 1 { _ = state.play_round(edit tx, [loner]) }
    if round % 3 == 2 {
      state.leave(edit tx, ids.remove(round % 5))
      ids.push(state.join(edit tx, "new{round}", "main"))
    }
  }
}
