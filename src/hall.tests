test "a client that falls behind is cut off, and the others lose nothing" {
  var state = Hall { turn_time: 2m }, tx = Tx.for_test()
  slow = state.join(edit tx, "slow", "main")
  quick = state.join(edit tx, "quick", "main")
  _ = state.take_outbox(quick)
  for _ in 0..5_000 {
    state.leave(edit tx, state.join(edit tx, "passerby1234", "main"))
    expect state.take_outbox(quick) == Outbox { text: "passerby1234 joined.\npasserby1234 left.\n" }
  }

  outbox = state.take_outbox(slow)
  expect outbox.is_last and outbox.text.ends_with("\nYou fell too far behind.\n")
  expect outbox.text.size < max_outbox_size + 100
}

test "nothing is kept of a room once everyone has left" {
  var state = Hall { turn_time: 2m }, tx = Tx.for_test()
  id = state.join(edit tx, "ann", "attic")
  if each(false, true) { state.seat_bot(edit tx, id, :sharp) }
  state.act(edit tx, id, :start)
  state.leave(edit tx, id)
  state.catch_up(edit tx, "attic")
  expect state.rooms.is_empty() and state.clients.is_empty()
}
