// Proves that the score counts each round and each wipe once, and for the right member. Nothing
// calls this code.
part of room

// All that a member has done since they joined, including what the table still holds back.
spec data Totals { rounds: Int, wipes: Int, own_faces: Int, rivals_faces: Int }

spec fn Room.totals(self, member: Member) -> Totals { member.totals(@latest) }

spec fn Member.totals(self, latest: Round?) -> Totals {
  before = Totals {
    rounds: @earlier.rounds,
    wipes: @earlier.wipes,
    own_faces: @earlier.for_themselves,
    rivals_faces: @earlier.for_rivals,
  }

  (some(game), some(seat)) = (latest, @seat) else return before
  Totals {
    rounds: before.rounds + 1,
    wipes: before.wipes + game.records().count(wipe => wipe.seat == seat),
    own_faces: before.own_faces
      + game.records().sum(wipe => if wipe.seat == seat { wipe.own_faces() } else { 0 }),
    rivals_faces: before.rivals_faces
      + game.records().sum(wipe => if wipe.seat == seat { wipe.rivals_faces() } else { 0 }),
  }
}

spec fn is_tally_of(tally: Tally, totals: Totals) -> Bool {
  tally.rounds == totals.rounds
    and tally.wipes == totals.wipes
    and tally.for_themselves == totals.own_faces
    and tally.for_rivals == totals.rivals_faces
}

// A row never lags in rounds or wipes, and lags in faces only while a round is under way.
spec fn Room.is_row_of(self, row: score.Row, member: Member) -> Bool {
  totals = @totals(member)
  row.name == member.name
    and row.wins == member.wins
    and row.tally.rounds == totals.rounds
    and row.tally.wipes == totals.wipes
    and if not @is_in_round() { is_tally_of(row.tally, totals) }
}

// A deal adds a round for everyone who isn't away, and loses and repeats nothing of the last one.
pub fn deals_count_once(
  edit room: Room,
  id: ClientId,
  now: MonotonicTime,
  seed: u64,
) -> ProofOnly<Bool> fails nothing {
  proved require not room.is_in_round()
  claim result

  before = copy room
  _ = room.act(id, :start, now, seed)
  prove every was in before.members, member in room.members {
    if member.id == was.id { is_tally_of(member.earlier, before.totals(was)) }
  }

  proof_only(
    every was in before.members,
    member in room.members {
      totals = before.totals(was)
      if member.id == was.id {
        room.totals(member) == Totals { ..totals, rounds: totals.rounds + Int(not member.is_away) }
      }
    },
  )
}

// A wipe that's accepted adds itself and its faces to whoever made it, and nothing to anyone else.
pub fn wipes_count_once(
  edit room: Room,
  id: ClientId,
  path: Path,
  now: MonotonicTime,
  seed: u64,
) -> ProofOnly<Bool> fails nothing {
  claim result

  before = copy room
  _ = room.act(id, :wipe(path), now, seed)
  proof_only(
    room.members.size == before.members.size and every at in 0..room.members.size {
      member = room.members[at]
      totals = before.totals(member)
      member == Member { ..before.members[at], is_away: member.is_away }
        and if member.id == id and before.may_wipe(member, path) {
          room.latest?.records().last() is some(wipe)
            and wipe.path == path
            and room.totals(member) == Totals {
              rounds: totals.rounds,
              wipes: totals.wipes + 1,
              own_faces: totals.own_faces + wipe.own_faces(),
              rivals_faces: totals.rivals_faces + wipe.rivals_faces(),
            }
        } else {
          room.totals(member) == totals
        }
    },
  )
}

spec fn Room.may_wipe(self, member: Member, path: Path) -> Bool {
  @latest is some(game)
    and member.seat is some(seat)
    and game.phase == :turn(seat)
    and any at in 0..game.wall.reach(path) { game.wall.shown[path.spots[at]] is none }
}

// Every other command, including any that's added later.
pub fn nothing_else_counts(
  edit room: Room,
  id: ClientId,
  action: Action,
  now: MonotonicTime,
  seed: u64,
) -> ProofOnly<Bool> fails nothing {
  proved require action is not :wipe(_) and (action is not :start or room.is_in_round())
  claim result

  before = copy room
  _ = room.act(id, action, now, seed)
  proof_only(keeps_totals(before, room))
}

spec fn keeps_totals(before: Room, after: Room) -> Bool {
  opaque
  every was in before.members, member in after.members {
    if member.id == was.id { after.totals(member) == before.totals(was) }
  }
}
