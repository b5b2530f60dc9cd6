// The players who sit together, and what each of them is told. A method returns its messages, and
// the hall delivers them.
part bots, counting, line, privacy, room/silence

import random
import ./command { Action, Name }
import ./gallery { max_players }
import ./review
import ./round { Refusal, Round, Seat, Tally }
import ./score
import ./screen
import ./strategy { Skill }
import ./wall { Path }

// Stands for one connection or one bot. Each is higher than the last, so it's never used again, as
// a name may be.
pub type ClientId = distinct Int

pub data Message { to: ClientId, text: Text }

pub type JoinRefusal = name_taken | room_full

data Member {
  id: ClientId,
  name: Name,
  skill: Skill? = none,   // none for a person
  seat: Seat? = none,     // none for someone who wasn't dealt into the latest round
  is_away: Bool = false,  // from when their turn runs out, until they play or say that they're back
  wins: Int = 0,
  earlier: Tally = Tally {},  // of their rounds before the latest, which keeps its own records
}

fn Member.is_bot(self) -> Bool {
  claim result == (@skill is not none)

  @skill is not none
}

pub type Room {
  name: Name,
  members: List<Member> = [],  // the line for the first wipe, with newcomers last
  latest: Round? = none,       // It stays after it's over, until the next is dealt.
  rounds_dealt: Int = 0,
  turn_time: Duration,
  turn_began: MonotonicTime = MonotonicTime.distant_past(),
  round_ended: MonotonicTime = MonotonicTime.distant_past(),

  // For each seat, when it came down to one face. That's as secret as the seat's shortlist.
  sure_since: List<MonotonicTime?> = [],
}
  claim @members.size <= 6
  claim every i in 0..@members.size, j in 0..i {
    @members[i].id != @members[j].id and @members[i].name != @members[j].name
  }

  // A member's seat is the one that was dealt to their name, so no two members share one.
  claim every member in @members {
    if member.seat is some(seat) { @latest is some(game) and game.is_seat_of(seat, member.name) }
  }

  // Those who were dealt in stand in line in the order of their seats.
  claim every i in 0..@members.size, j in 0..i {
    if @members[j].seat is some(ahead) and @members[i].seat is some(behind) { ahead < behind }
  }

  claim every member in @members { not (member.is_bot() and member.is_away) }

  // A seat's wait to name the face is running exactly if it has one face left.
  claim if @latest is some(game) { tracks_sureness(@sure_since, game) }

  claim every pub method except [act] { @sure_since == old @sure_since }
  claim every pub method except [act] { Round.deal never called }
  claim every pub method except [act] { keeps_totals(old self, self) }

spec fn tracks_sureness(sure_since: [MonotonicTime?], game: Round) -> Bool {
  sure_since.size == game.seat_count()
    and every seat, since in sure_since { (since is not none) == game.has_only_truth(seat) }
}

spec fn keeps_waits(before: [MonotonicTime?], after: [MonotonicTime?], now: MonotonicTime) -> Bool {
  after.size == before.size and every seat, since in before {
    after[seat] == since or (since is none and after[seat] == now)
  }
}

// The grace period after a round is counted from the very move that ended it.
spec fn notes_ending(before: Room, after: Room, now: MonotonicTime) -> Bool {
  has_ended = before.is_in_round() and not after.is_in_round()
  after.round_ended == if has_ended { now } else { before.round_ended }
}

pub fn Room.new(name: Name, turn_time: Duration) -> Room { Room { name, turn_time } }

pub fn Room.has_people(self) -> Bool { not @people().is_empty() }

pub fn Room.member_ids(self) -> List<ClientId> { @members.map(member => member.id) }

fn Room.people(self) -> List<Member> {
  claim result == @members.filter(member => not member.is_bot())
  claim every person in result { @members.has(person) }

  @members.filter(member => not member.is_bot())
}

// Whether this member is still in a round that's under way.
fn Room.is_playing(self, id: ClientId) -> Bool {
  @members[@position(id)].seat is some(seat) and @is_in_round() and @game().is_playing(seat)
}

// Seats a person. If the room is full, its newest bot leaves first.
pub fn Room.join(edit self, id: ClientId, name: Name, now: MonotonicTime) -> List<Message>
    fails JoinRefusal {
  require @members.all(member => member.id != id)
  claim succeeds
    == ((old @members.size < 6 or (old @members).any(member => member.is_bot()))
      and (old @members).all(member => member.name != name))
  claim if fails { identical(self, old self) }
  claim notes_ending(old self, self, now)
  claim (fails :name_taken) == (old @members).any(member => member.name == name)

  // A newcomer has no seat, even if they take the name of a player who left.
  spec newcomer = Member {
    id,
    name,
    skill: none,
    seat: none,
    is_away: false,
    wins: 0,
    earlier: Tally {},
  }

  claim if succeeds and old @members.size < 6 {
    @members == old @members + [newcomer] and identical(@latest, old @latest)
  }

  // Only the newest bot makes way, and it goes as any leaver does.
  claim if succeeds and old @members.size == 6 {
    (old self).newest_bot() is some(bot)
      and @members == (old @members).filter(member => member.id != bot) + [newcomer]
  }

  claim before Room.leave(_, leaver, _) {
    old @members.size == 6 and (old self).newest_bot() == leaver
  }

  // Nothing else changes, and nothing else is said.
  claim if succeeds and (old self).after_making_way(now) returns (ready, _) {
    identical(self, Room { ..ready, members: @members }) and @members == ready.members + [newcomer]
  }

  claim if succeeds
      and (old self).after_making_way(now) returns (ready, made_way)
      and ready.tell_all(screen.join_news(name)) returns told
      and screen.welcome(name, @name, @labels(), @latest) returns text {
    result == made_way + told + [Message { to: id, text }]
  }

  if @members.any(member => member.name == name) { fail JoinRefusal.name_taken }
  if @people().size >= max_players { fail JoinRefusal.room_full }

  news = @make_way(now) + @tell_all(screen.join_news(name))
  @members.push(Member { id, name })
  news + tell(id, screen.welcome(name, @name, @labels(), @latest))
}

pub fn Room.leave(edit self, id: ClientId, now: MonotonicTime) -> List<Message> {
  claim before Round.withdraw(_, seat) { (old self).sits_in(id, seat) }
  claim @members == (old @members).filter(member => member.id != id)
  claim notes_ending(old self, self, now)

  member = @members.remove(@position(id))
  news = screen.leave_news(member.name)
  if member.seat is some(seat) and @is_in_round() {
    if @game().phase == :turn(seat) { @turn_began = now }
    @game().withdraw(seat)
    @note_if_ended(now)
    return @report(news)
  }

  @tell_all(news)
}

// `seed` decides the round, if the action deals one.
pub fn Room.act(
  edit self,
  id: ClientId,
  action: Action,
  now: MonotonicTime,
  seed: u64,
) -> List<Message> {
  // A member moves only for their own seat, and as they asked.
  claim before Round.wipe(_, seat, path) { (old self).sits_in(id, seat) and action == :wipe(path) }
  claim before Round.name_face(_, seat, name) {
    (old self).sits_in(id, seat) and action is :name_face(typed) and typed == name
  }

  // A refusal changes nothing, not even the clock, and nobody else hears of it.
  claim if refuse called {
    identical(self, old self) and result is [only] and only.to == id
  }

  claim if action is :who | :score | :look | :review | :review_player(_) {
    identical(self, old self)
  }

  claim if action is :score { result is [only] and only.to == id }

  // Anyone can start a round, but nobody can deal away one that's under way.
  claim if action is :start { @is_in_round() }
  claim before Round.deal(_, _, _) { action is :start and not (old self).is_in_round() }
  claim if action is :start and (old self).is_in_round() { identical(self, old self) }

  // A name that was meant for the last round means nothing in the next, so it's refused.
  claim if action is :start and not (old self).is_in_round() {
    every name: Text {
      if old @latest is some(previous) and previous.has_face_called(name) {
        @latest is some(game) and not game.has_face_called(name)
      }
    }
  }

  // Nobody is kept from the first wipe or gets it again ahead of the rest, or loses their place in
  // line by being away.
  claim if action is :start and not (old self).is_in_round() {
    moves_line_along(old @members, @members) and seats_in_order(@members)
  }

  // Everyone is dealt in but those who are away, and nobody else is.
  claim if action is :start and not (old self).is_in_round() {
    @latest is some(game)
      and game.seat_count() == @members.count(member => not member.is_away)
      and every member in @members {
        member.is_away != (member.seat is some(seat) and game.is_playing(seat))
      }
  }

  // No command makes anyone away, and only these bring them back, if they aren't refused.
  claim every was in old @members, member in @members {
    is_back =
      was.id == id and action is :back | :start | :wipe(_) | :name_face(_) and refuse never called
    if member.id == was.id { member.is_away == (was.is_away and not is_back) }
  }

  claim every was in old @members {
    if action is :back and was.id == id { (refuse never called) == was.is_away }
  }

  claim notes_ending(old self, self, now)

  // A wait to name the face runs from the move that began it, and only a deal cancels it.
  claim if action is not :start { keeps_waits(old @sure_since, @sure_since, now) }

  // A win is counted for the first to name the true face, and for nobody else.
  claim @members.size == old @members.size and every member in old @members {
    has_won = member.id == id
      and action is :name_face(name)
      and member.seat is some(seat)
      and old @latest is some(game)
      and game.would_win(seat, name)
    any after in @members {
      after.id == member.id and after.wins == member.wins + Int(has_won)
    }
  }

  member = @members[@position(id)]
  match action {
    :who => tell(id, screen.roll_call(@name, @labels()))
    :score => tell(id, score.text(@score_rows(member.seat)) + score.caveat(@is_in_round()))
    :look => tell(id, screen.look(@latest, member.seat, member.is_away))
    :review => @review(id, none)
    :review_player(name) => @review(id, name)
    :start if @is_in_round() => refuse(id, "A round is already under way.")
    :start => {
      @note_present(id)
      @deal(now, seed)
    }
    :back if not member.is_away => refuse(id, "You aren't away.")
    :back => {
      @note_present(id)
      @tell_all(screen.back_news(member.name))
    }
    :wipe(path) => @wipe(member, path, now) catch e { refuse(id, screen.explain(e)) }
    :name_face(name) => @name_face(member, name, now) catch e { refuse(id, screen.explain(e)) }
  }
}

fn Room.note_present(edit self, id: ClientId) {
  claim identical(self, Room { ..old self, members: @members })
  claim @members == with_present(old @members, id)

  @members[@position(id)].is_away = false
}

spec fn with_present(members: [Member], id: ClientId) -> [Member] {
  members.map(member => Member { ..member, is_away: member.is_away and member.id != id })
}

// Everyone's score, as far as someone in the seat `viewer`, or a watcher, may know it.
fn Room.score_rows(self, viewer: Seat?) -> List<score.Row> {
  claim result.size == @members.size and every at, row in result { @is_row_of(row, @members[at]) }

  @members.map(member => score.Row {
    name: member.name,
    wins: member.wins,
    tally: member.tally(@latest, viewer),
  })
}

fn Member.tally(self, latest: Round?, viewer: Seat?) -> Tally {
  claim if latest?.phase is not some(:turn(_)) { is_tally_of(result, @totals(latest)) }

  seat = @seat else return @earlier
  @earlier.plus((latest else panic("a round has been dealt")).tally(seat, viewer))
}

// Reviews the finished round, or just the shortlist that was dealt to `name`.
fn Room.review(self, id: ClientId, name: Name?) -> List<Message> {
  ending = @latest?.ending() else return refuse(id, "There's a review once a round is over.")
  wanted = name else return tell(id, review.text(ending))
  player = ending.players.first_where(each => each.name == wanted)
    else return refuse(id, "Nobody of that name was dealt into the round.")
  tell(id, review.shortlist(ending, player))
}

fn Room.wipe(edit self, member: Member, path: Path, now: MonotonicTime) -> List<Message>
    fails Refusal {
  claim if succeeds
      and old @latest is some(was)
      and screen.wipe_news(member.name, path, was.wall.reach(path)) returns news
      and @show_boards(news) returns shown {
    result == shown
  }

  claim keeps_waits(old @sure_since, @sure_since, now)

  seat = @seat_of(member)
  edit game = @latest else panic("a round is under way")
  news = screen.wipe_news(member.name, path, game.wall.reach(path))
  game.wipe(seat, path)
  note_who_is_sure(edit @sure_since, game, now)
  @turn_began = now
  @note_present(member.id)
  @show_boards(news)
}

fn note_who_is_sure(edit sure_since: List<MonotonicTime?>, game: Round, now: MonotonicTime) {
  for seat in 0..sure_since.size {
    if sure_since[seat] is none and game.is_sure(seat) { sure_since[seat] = now }
  }
}

fn Room.name_face(edit self, member: Member, name: Str, now: MonotonicTime) -> List<Message>
    fails Refusal {
  seat = @seat_of(member)
  had_turn = @game().phase == :turn(seat)
  @game().name_face(seat, name)
  if had_turn { @turn_began = now }
  @note_if_ended(now)
  @note_present(member.id)
  if @game().phase != :won(seat) { return @report(screen.wrong_name_news(member.name)) }

  @members[@position(member.id)].wins += 1
  @report("")
}

// The clock never runs out on a bot.
pub fn Room.is_overdue(self, now: MonotonicTime) -> Bool {
  @is_in_round() and now - @turn_began >= @turn_time and not @is_bots_turn()
}

pub fn Room.end_overdue_turn(edit self, now: MonotonicTime) -> List<Message> {
  // A person whose turn runs out is away, and nothing else about a member changes.
  claim @members.size == old @members.size and every at, was in old @members {
    has_missed =
      (old self).is_overdue(now) and was.seat is some(seat) and old @latest?.phase == :turn(seat)
    @members[at] == Member { ..was, is_away: was.is_away or has_missed }
  }

  claim notes_ending(old self, self, now)
  claim if now - old @turn_began < old @turn_time { identical(self, old self) }
  claim before Round.miss_turn(_, seat) {
    every member in old @members {
      if member.seat == seat { not member.is_bot() }
    }
  }

  if not @is_overdue(now) { return [] }
  :turn(seat) = @game().phase else panic("a round is under way")
  @game().miss_turn(seat)
  @turn_began = now
  @note_if_ended(now)
  for edit member in @members {
    if member.seat == seat { member.is_away = true }
  }

  @report(screen.missed_turn_news(@game(), seat))
}

fn Room.seat_of(self, member: Member) -> Seat fails Refusal {
  if not @is_in_round() { fail Refusal.round_over }
  member.seat else fail Refusal.out_of_round
}

spec fn Room.sits_in(self, id: ClientId, seat: Seat) -> Bool {
  any member in @members { member.id == id and member.seat == seat }
}

fn Room.is_in_round(self) -> Bool {
  claim result == (@latest is some(game) and game.phase is :turn(_))

  @latest is some(game) and not game.is_over()
}

fn Room.game(self) -> edit Round { @latest else panic("a round has been dealt") }

fn Room.deal(edit self, now: MonotonicTime, seed: u64) -> List<Message> {
  carry_forward(edit @members, @latest)
  names = assign_seats(edit @members)
  var rng = random.new(seed)
  @latest = Round.deal(edit rng, names, @latest)
  @sure_since = List.filled(names.size, none)
  @rounds_dealt += 1
  @turn_began = now
  @show_boards(screen.opening(@rounds_dealt, names, @turn_time))
}

// The finished round's records are about to go, and its seats to be dealt again.
fn carry_forward(edit members: List<Member>, latest: Round?) {
  claim members.size == old members.size and every at, was in old members {
    members[at] == Member { ..was, earlier: members[at].earlier }
      and if latest?.phase is not some(:turn(_)) {
        is_tally_of(members[at].earlier, was.totals(latest))
      }
  }

  for at in 0..members.size { members[at].earlier = members[at].tally(latest, none) }
}

// Tells everyone news that may have ended the round.
fn Room.report(self, news: Str) -> List<Message> {
  ending = @game().ending() else return @announce(news)
  outcome = "{news}{screen.outcome(@game())}{screen.roll_call(@name, @labels())}"
  @tell_all(review.text(ending)) + @show_boards(outcome)
}

// Tells everyone the news, and what happens next.
fn Room.announce(self, news: Str) -> List<Message> {
  @people().map(member => Message {
    to: member.id,
    text: news + screen.prompt(@game(), member.seat, member.is_away),
  })
}

// The same, below each member's own board.
fn Room.show_boards(self, news: Str) -> List<Message> {
  @people().map(member => Message { to: member.id, text: screen.board(@game(), member.seat) })
    + @announce(news)
}

fn Room.labels(self) -> List<Text> {
  @members.map(member => screen.label(member.name, member.skill, member.is_away, member.wins))
}

fn Room.position(self, id: ClientId) -> Int {
  @members.find_where(member => member.id == id) else panic("only a member acts in a room")
}

fn tell(id: ClientId, text: Str) -> List<Message> { [Message { to: id, text }] }

fn refuse(id: ClientId, reason: Str) -> List<Message> { tell(id, "! {reason}\n") }

fn Room.tell_all(self, text: Str) -> List<Message> {
  @people().map(member => Message { to: member.id, text })
}
