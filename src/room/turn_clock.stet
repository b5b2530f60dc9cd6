// Ends the turn of a person who has taken too long. Whatever passes the turn on sets `turn_began`.
part of room

// The clock never runs out on a bot.
pub fn Room.is_overdue(self, now: MonotonicTime) -> Bool {
  @is_in_round() and now - @turn_began >= @turn_time and not @is_bots_turn()
}

pub fn Room.end_overdue_turn(edit self, now: MonotonicTime) -> List<Message> {
  // A person whose turn runs out is away, and nothing else about a member changes.
  claim @members.size == old @members.size and every at, was in old @members {
    has_missed =
      (old self).is_overdue(now) and was.seat is some(seat) and old @latest?.phase == :turn(seat)
    @members[at] == Member { ..was, is_away: was.is_away or has_missed }
  }

  claim notes_ending(old self, self, now)
  claim if now - old @turn_began < old @turn_time { identical(self, old self) }
  claim before Round.miss_turn(_, seat) {
    every member in old @members {
      if member.seat == seat { not member.is_bot() }
    }
  }

  if not @is_overdue(now) { return [] }
  :turn(seat) = @game().phase else panic("a round is under way")
  @game().miss_turn(seat)
  @turn_began = now
  @note_if_ended(now)
  for edit member in @members {
    if member.seat == seat { member.is_away = true }
  }

  @report(screen.missed_turn_news(@game(), seat))
}

fn Room.is_bots_turn(self) -> Bool {
  @members.any(member => {
    member.is_bot() and member.seat is some(seat) and @game().phase == :turn(seat)
  })
}
