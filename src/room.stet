// The players who sit together. This file has who they are and how they come and go, and each part
// in room/ has one more job. A method returns its messages, and the hall delivers them.
part room/actions, room/bots, room/line, room/messages, room/scoring, room/silence, room/turn_clock
part room/terms, proofs/counting, proofs/moves, proofs/privacy

import random
import ./command { Action, Name }
import ./gallery { max_players }
import ./review
import ./round { Refusal, Round, Seat, Tally }
import ./score
import ./screen
import ./strategy { Skill }
import ./wall { Path }

// Stands for one connection or one bot. Each is higher than the last, so it's never used again, as
// a name may be.
pub type ClientId = distinct Int

pub type JoinRefusal = name_taken | room_full

data Member {
  id: ClientId,
  name: Name,
  skill: Skill? = none,   // none for a person
  seat: Seat? = none,     // none for someone who wasn't dealt into the latest round
  is_away: Bool = false,  // from when their turn runs out, until they play or say that they're back
  wins: Int = 0,
  earlier: Tally = Tally {},  // of their rounds before the latest, which keeps its own records
}

fn Member.is_bot(self) -> Bool {
  claim result == (@skill is not none)

  @skill is not none
}

pub type Room {
  name: Name,
  members: List<Member> = [],  // the line for the first wipe, with newcomers last
  latest: Round? = none,       // It stays after it's over, until the next is dealt.
  rounds_dealt: Int = 0,
  turn_time: Duration,
  turn_began: MonotonicTime = MonotonicTime.distant_past(),
  round_ended: MonotonicTime = MonotonicTime.distant_past(),

  // For each seat, when it came down to one face. That's as secret as the seat's shortlist.
  sure_since: List<MonotonicTime?> = [],
}
  claim @members.size <= 6
  claim every i in 0..@members.size, j in 0..i {
    @members[i].id != @members[j].id and @members[i].name != @members[j].name
  }

  // A member's seat is the one that was dealt to their name, so no two members share one.
  claim every member in @members {
    if member.seat is some(seat) { @latest is some(game) and game.is_seat_of(seat, member.name) }
  }

  // Those who were dealt in stand in line in the order of their seats.
  claim every i in 0..@members.size, j in 0..i {
    if @members[j].seat is some(ahead) and @members[i].seat is some(behind) { ahead < behind }
  }

  claim every member in @members { not (member.is_bot() and member.is_away) }

  // A seat's wait to name the face is running exactly if it has one face left.
  claim if @latest is some(game) { tracks_sureness(@sure_since, game) }

  claim every pub method except [act] { @sure_since == old @sure_since }
  claim every pub method except [act] { Round.deal never called }
  claim every pub method except [act] { keeps_totals(old self, self) }

pub fn Room.new(name: Name, turn_time: Duration) -> Room { Room { name, turn_time } }

// Seats a person. If the room is full, its newest bot leaves first.
pub fn Room.join(edit self, id: ClientId, name: Name, now: MonotonicTime) -> List<Message>
    fails JoinRefusal {
  require @members.all(member => member.id != id)
  claim succeeds
    == ((old @members.size < 6 or (old @members).any(member => member.is_bot()))
      and (old @members).all(member => member.name != name))
  claim if fails { identical(self, old self) }
  claim notes_ending(old self, self, now)
  claim (fails :name_taken) == (old @members).any(member => member.name == name)

  // A newcomer has no seat, even if they take the name of a player who left.
  spec newcomer = Member {
    id,
    name,
    skill: none,
    seat: none,
    is_away: false,
    wins: 0,
    earlier: Tally {},
  }

  claim if succeeds and old @members.size < 6 {
    @members == old @members + [newcomer] and identical(@latest, old @latest)
  }

  // Only the newest bot makes way, and it goes as any leaver does.
  claim if succeeds and old @members.size == 6 {
    (old self).newest_bot() is some(bot)
      and @members == (old @members).filter(member => member.id != bot) + [newcomer]
  }

  claim before Room.leave(_, leaver, _) {
    old @members.size == 6 and (old self).newest_bot() == leaver
  }

  // Nothing else changes, and nothing else is said.
  claim if succeeds and (old self).after_making_way(now) returns (ready, _) {
    identical(self, Room { ..ready, members: @members }) and @members == ready.members + [newcomer]
  }

  claim if succeeds
      and (old self).after_making_way(now) returns (ready, made_way)
      and ready.tell_all("{name} joined.\n") returns told
      and screen.welcome(name, @name, @labels(), @latest) returns text {
    result == made_way + told + [Message { to: id, text }]
  }

  if @members.any(member => member.name == name) { fail JoinRefusal.name_taken }
  if @people().size >= max_players { fail JoinRefusal.room_full }

  news = @make_way(now) + @tell_all(screen.join_news(name))
  @members.push(Member { id, name })
  news + tell(id, screen.welcome(name, @name, @labels(), @latest))
}

pub fn Room.leave(edit self, id: ClientId, now: MonotonicTime) -> List<Message> {
  claim before Round.withdraw(_, seat) { (old self).sits_in(id, seat) }
  claim @members == (old @members).filter(member => member.id != id)
  claim notes_ending(old self, self, now)

  member = @members.remove(@position(id))
  news = screen.leave_news(member.name)
  if member.seat is some(seat) and @is_in_round() {
    if @game().phase == :turn(seat) { @turn_began = now }
    @game().withdraw(seat)
    @note_if_ended(now)
    return @report(news)
  }

  @tell_all(news)
}

pub fn Room.has_people(self) -> Bool { not @people().is_empty() }

pub fn Room.member_ids(self) -> List<ClientId> { @members.map(member => member.id) }

fn Room.people(self) -> List<Member> {
  claim result == @members.filter(member => not member.is_bot())
  claim every person in result { @members.has(person) }

  @members.filter(member => not member.is_bot())
}

fn Room.position(self, id: ClientId) -> Int {
  @members.find_where(member => member.id == id) else panic("only a member acts in a room")
}

fn Room.is_in_round(self) -> Bool {
  claim result == (@latest is some(game) and game.phase is :turn(_))

  @latest is some(game) and not game.is_over()
}

// Whether this member is still in a round that's under way.
fn Room.is_playing(self, id: ClientId) -> Bool {
  @members[@position(id)].seat is some(seat) and @is_in_round() and @game().is_playing(seat)
}

fn Room.game(self) -> edit Round { @latest else panic("a round has been dealt") }
