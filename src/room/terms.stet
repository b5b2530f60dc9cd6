// The terms that claims about a room are written in. None of this runs. Each states a rule apart
// from the code that it checks, so don't merge the two.
part of room

spec fn Room.sits_in(self, id: ClientId, seat: Seat) -> Bool {
  any member in @members { member.id == id and member.seat == seat }
}

// A full room once its newest bot has left, and what was said of that. Room.join's claims start
// from here. It calls code that edits, so it can't be a spec function.
fn Room.after_making_way(self, now: MonotonicTime) -> (Room, List<Message>) {
  var room = copy self
  news = room.make_way(now)
  (room, news)
}

spec fn with_present(members: [Member], id: ClientId) -> [Member] {
  members.map(member => Member { ..member, is_away: member.is_away and member.id != id })
}

// The grace period after a round is counted from the very move that ended it.
spec fn notes_ending(before: Room, after: Room, now: MonotonicTime) -> Bool {
  has_ended = before.is_in_round() and not after.is_in_round()
  after.round_ended == if has_ended { now } else { before.round_ended }
}

// Whoever had the first wipe goes to the back, and those behind them move up.
spec fn next_place(line: [Member], at: Int) -> Int {
  first = line.find_where(member => member.seat == 0) else return at
  if at == first { line.size - 1 } else if at > first { at - 1 } else { at }
}

spec fn moves_line_along(before: [Member], after: [Member]) -> Bool {
  after.size == before.size
    and every at, was in before { after[next_place(before, at)].id == was.id }
}

// The first in line who isn't away wipes first, and so on.
spec fn seats_in_order(line: [Member]) -> Bool {
  every at, member in line {
    if member.is_away {
      member.seat is none
    } else {
      member.seat is some(seat) and seat == line[..at].count(ahead => not ahead.is_away)
    }
  }
}

// Everyone is dealt in but those who are away, and nobody else is.
spec fn deals_in_those_present(members: [Member], game: Round) -> Bool {
  game.seat_count() == members.count(member => not member.is_away) and every member in members {
    member.is_away != (member.seat is some(seat) and game.is_playing(seat))
  }
}

// A name that was meant for the last round means nothing in the next, so it's refused.
spec fn shares_no_name(previous: Round, game: Round) -> Bool {
  every name: Text {
    if previous.has_face_called(name) { not game.has_face_called(name) }
  }
}

spec fn tracks_sureness(sure_since: [MonotonicTime?], game: Round) -> Bool {
  sure_since.size == game.seat_count()
    and every seat, since in sure_since { (since is not none) == game.has_only_truth(seat) }
}

spec fn keeps_waits(before: [MonotonicTime?], after: [MonotonicTime?], now: MonotonicTime) -> Bool {
  after.size == before.size and every seat, since in before {
    after[seat] == since or (since is none and after[seat] == now)
  }
}

spec fn Room.has_plan(self, member: Member, plan: Plan) -> Bool {
  member.id == plan.bot
    and member.skill == plan.skill
    and member.seat == plan.seat
    and @latest is some(game)
    and game.phase is :turn(wiper)
    and plan.seat < game.seat_count()
    and game.is_playing(plan.seat)
    and match plan.deed {
      :name_face => @sure_since[plan.seat] is some(since)
        and plan.due == since + if plan.skill == :sharp { 5s } else { 20s }
      :wipe => wiper == plan.seat and game.wall.shown.has(none) and plan.due == @turn_began + 3s
    }
}

spec fn goes_before(a: Plan, b: Plan) -> Bool {
  if a.due != b.due {
    a.due < b.due
  } else if a.deed != b.deed {
    a.deed == :name_face
  } else {
    a.seat < b.seat
  }
}

// All that a member has done since they joined, including what the table still holds back.
spec data Totals { rounds: Int, wipes: Int, own_faces: Int, rivals_faces: Int }

spec fn Room.totals(self, member: Member) -> Totals { member.totals(@latest) }

spec fn Member.totals(self, latest: Round?) -> Totals {
  before = Totals {
    rounds: @earlier.rounds,
    wipes: @earlier.wipes,
    own_faces: @earlier.for_themselves,
    rivals_faces: @earlier.for_rivals,
  }

  (some(game), some(seat)) = (latest, @seat) else return before
  Totals {
    rounds: before.rounds + 1,
    wipes: before.wipes + game.records().count(wipe => wipe.seat == seat),
    own_faces: before.own_faces
      + game.records().sum(wipe => if wipe.seat == seat { wipe.own_faces() } else { 0 }),
    rivals_faces: before.rivals_faces
      + game.records().sum(wipe => if wipe.seat == seat { wipe.rivals_faces() } else { 0 }),
  }
}

spec fn keeps_totals(before: Room, after: Room) -> Bool {
  opaque
  every was in before.members, member in after.members {
    if member.id == was.id { after.totals(member) == before.totals(was) }
  }
}

spec fn is_tally_of(tally: Tally, totals: Totals) -> Bool {
  tally.rounds == totals.rounds
    and tally.wipes == totals.wipes
    and tally.for_themselves == totals.own_faces
    and tally.for_rivals == totals.rivals_faces
}

// A row never lags in rounds or wipes, and lags in faces only while a round is under way.
spec fn Room.is_row_of(self, row: score.Row, member: Member) -> Bool {
  totals = @totals(member)
  row.name == member.name
    and row.wins == member.wins
    and row.tally.rounds == totals.rounds
    and row.tally.wipes == totals.wipes
    and if not @is_in_round() { is_tally_of(row.tally, totals) }
}
