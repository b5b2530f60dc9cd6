// Works out each member's row of the score, which score.stet then ranks and draws.
part of room

// Everyone's score, as far as someone in the seat `viewer`, or a watcher, may know it.
fn Room.score_rows(self, viewer: Seat?) -> List<score.Row> {
  claim result.size == @members.size and every at, row in result { @is_row_of(row, @members[at]) }

  @members.map(member => score.Row {
    name: member.name,
    wins: member.wins,
    tally: member.tally(@latest, viewer),
  })
}

fn Member.tally(self, latest: Round?, viewer: Seat?) -> Tally {
  claim if latest?.phase is not some(:turn(_)) { is_tally_of(result, @totals(latest)) }

  seat = @seat else return @earlier
  @earlier.plus((latest else panic("a round has been dealt")).tally(seat, viewer))
}

// The finished round's records are about to go, and its seats to be dealt again.
fn carry_forward(edit members: List<Member>, latest: Round?) {
  claim members.size == old members.size and every at, was in old members {
    members[at] == Member { ..was, earlier: members[at].earlier }
      and if latest?.phase is not some(:turn(_)) {
        is_tally_of(members[at].earlier, was.totals(latest))
      }
  }

  for at in 0..members.size { members[at].earlier = members[at].tally(latest, none) }
}
