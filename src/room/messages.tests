test "whatever people do, during a round nobody hears of a face that isn't on their list" (
  seed: u64,
  steps: List<Step>,
) {
  for Event { after: room, sent, .. } in play_out(3, [], seed, steps) {
    if not room.is_in_round() { continue }
    names = room.members.flat_map(member => room.shortlist_names(member.id))
    for message in sent {
      own = room.shortlist_names(message.to)
      words = message.text.replace(".", " ").replace(",", " ")
      for name in names {
        if words.words().has(name) { expect own.has(name) }
      }
    }
  }
}
