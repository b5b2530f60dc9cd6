// Only for proofs. Shows that the score counts each round and each wipe once, and for the right
// member.
part of room

// A deal adds a round for everyone who isn't away, and loses and repeats nothing of the last one.
pub fn deals_count_once(
  edit room: Room,
  id: ClientId,
  now: MonotonicTime,
  seed: u64,
) -> ProofOnly<Bool> fails nothing {
  proved require not room.is_in_round()
  claim result

  before = copy room
  _ = room.act(id, :start, now, seed)
  proof_only(
    every was in before.members,
    member in room.members {
      totals = before.totals(was)
      if member.id == was.id {
        room.totals(member) == Totals { ..totals, rounds: totals.rounds + Int(not member.is_away) }
      }
    },
  )
}

// A wipe that's accepted adds itself and its faces to whoever made it, and nothing to anyone else.
pub fn wipes_count_once(
  edit room: Room,
  id: ClientId,
  path: Path,
  now: MonotonicTime,
  seed: u64,
) -> ProofOnly<Bool> fails nothing {
  claim result

  before = copy room
  _ = room.act(id, :wipe(path), now, seed)
  proof_only(
    room.members.size == before.members.size and every at in 0..room.members.size {
      member = room.members[at]
      totals = before.totals(member)
      member == Member { ..before.members[at], is_away: member.is_away }
        and if member.id == id and before.may_wipe(member, path) {
          room.latest?.records().last() is some(wipe)
            and wipe.path == path
            and room.totals(member) == Totals {
              rounds: totals.rounds,
              wipes: totals.wipes + 1,
              own_faces: totals.own_faces + wipe.own_faces(),
              rivals_faces: totals.rivals_faces + wipe.rivals_faces(),
            }
        } else {
          room.totals(member) == totals
        }
    },
  )
}

// Every other command, including any that's added later.
pub fn nothing_else_counts(
  edit room: Room,
  id: ClientId,
  action: Action,
  now: MonotonicTime,
  seed: u64,
) -> ProofOnly<Bool> fails nothing {
  proved require action is not :wipe(_) and (action is not :start or room.is_in_round())
  claim result

  before = copy room
  _ = room.act(id, action, now, seed)
  proof_only(keeps_totals(before, room))
}
