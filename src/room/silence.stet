// The rule on silence. A connection that has sent nothing for `max_silence` is closed, unless its
// silence is excused. That takes three pieces:
//
// 1. The room decides, here. Silence is excused for someone who is still in a round. Unless they're
//    away, it's also excused while any round is under way, and for a grace period after it ends.
// 2. The listener does the counting, always from the client's last input. `talk.serve_guest` turns
//    that limit off while the client is excused, and back on when they aren't. Someone who is
//    already over the limit is then cut off at once.
// 3. So `serve_guest` has to be woken whenever an excuse begins or ends. Mostly that comes with a
//    message, which wakes it anyway. But nobody is told when a grace period ends, so
//    `hall.keep_time` watches for that, by `wake_those_whose_grace_ended`.
part of room

pub const max_silence = 30m

// Whether this member keeps their seat, however long ago they last typed. Someone who is waiting
// for a round to end has nothing to type, so their silence only counts from when it does.
pub fn Room.excuses_silence(self, id: ClientId, now: MonotonicTime) -> Bool {
  claim every member in @members {
    is_waiting = @is_in_round() or now < @round_ended + 30m
    is_still_in = @latest is some(game)
      and game.phase is :turn(_)
      and member.seat is some(seat)
      and game.is_playing(seat)
    if member.id == id {
      result == (is_still_in or (is_waiting and not member.is_away))
    }
  }

  if @members[@position(id)].is_away { return @is_playing(id) }
  @is_in_round() or now < @grace_ends()
}

// The grace period is as long as the limit, so those who waited start afresh.
pub fn Room.grace_ends(self) -> MonotonicTime { @round_ended + max_silence }

// Follows any move that may have ended the round.
fn Room.note_if_ended(edit self, now: MonotonicTime) {
  if @game().is_over() { @round_ended = now }
}
