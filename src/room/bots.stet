// A room's computer players. A bot is a member like any other, but it's sent no messages.
// This file only says which move is due. The hall then makes it by Room.act, as it would a
// person's.
part of room

const wipe_delay = 3s

// `id` is for the bot, and `asker` is the person who wants one.
pub fn Room.seat_bot(edit self, asker: ClientId, id: ClientId, skill: Skill) -> List<Message> {
  require @members.all(member => member.id != id)
  claim identical(@latest, old @latest)
  claim if old @members.size < 6 {
    @members.last() is some(bot)
      and @members == old @members + [Member { id, name: bot.name, skill, seat: none, wins: 0 }]
  } else {
    identical(self, old self) and result is [only] and only.to == asker
  }

  if @members.size >= max_players { return refuse(asker, "This room is full.") }

  name = @free_bot_name()
  @members.push(Member { id, name, skill })
  @tell_all(screen.join_news(name))
}

fn Room.free_bot_name(self) -> Name {
  for number in 1..=max_players {
    name = Name.of("bot{number}") else panic("a bot's name is valid")
    if @members.all(member => member.name != name) { return name }
  }

  panic("there are more names than members")
}

pub fn Room.dismiss(edit self, asker: ClientId, name: Name, now: MonotonicTime) -> List<Message> {
  claim identical(@latest, old @latest)
  claim if not (old self).is_in_round() and (old @members).any(it => it.is_bot_called(name)) {
    @members == (old @members).filter(member => member.name != name)
  } else {
    identical(self, old self) and result is [only] and only.to == asker
  }

  if @is_in_round() {
    return refuse(asker, "A bot can't be dismissed during a round.")
  }

  bot = @members.first_where(member => member.is_bot_called(name))
    else return refuse(asker, "No bot in this room has that name.")
  @leave(bot.id, now)
}

// Frees a place in a full room, if it has a bot.
fn Room.make_way(edit self, now: MonotonicTime) -> List<Message> {
  if @members.size == max_players and @newest_bot() is some(bot) { @leave(bot, now) } else { [] }
}

// Deals move the line along, so only the ids tell who was seated last.
fn Room.newest_bot(self) -> ClientId? {
  claim (result is none) == @members.all(member => not member.is_bot())
  claim if result is some(id) {
    @members.any(member => member.id == id and member.is_bot())
      and @members.all(member => not member.is_bot() or Int(member.id) <= Int(id))
  }

  @members.filter(member => member.is_bot()).max_by(bot => Int(bot.id))?.id
}

fn Member.is_bot_called(self, name: Name) -> Bool { @is_bot() and @name == name }

// Starts the wait to name the face, for each seat that a wipe has just left with one.
fn note_who_is_sure(edit sure_since: List<MonotonicTime?>, game: Round, now: MonotonicTime) {
  for seat in 0..sure_since.size {
    if sure_since[seat] is none and game.is_sure(seat) { sure_since[seat] = now }
  }
}

// In the order that they go in when they fall due together.
type Deed = name_face | wipe

// Something that a bot will do, unless another move comes first.
data Plan { due: MonotonicTime, deed: Deed, bot: ClientId, skill: Skill, seat: Seat }

pub data BotMove { bot: ClientId, action: Action }

pub fn Room.has_due_move(self, now: MonotonicTime) -> Bool {
  @next_plan() is some(plan) and plan.due <= now
}

// The move that has been due for longest.
pub fn Room.due_move(self, now: MonotonicTime) -> BotMove? {
  // A bot moves only for itself, never early, and only as the round allows. It names no wrong face.
  claim if result is some(move) {
    @latest is some(game) and any bot in @members {
      bot.id == move.bot
        and bot.skill is some(skill)
        and bot.seat is some(seat)
        and match move.action {
          :wipe(path) => game.phase == :turn(seat)
            and game.wall.shown[path.spots[0]] is none
            and now >= @turn_began + 3s
          :name_face(name) => game.has_only_truth(seat)
            and game.would_win(seat, name)
            and @sure_since[seat] is some(since)
            and now >= since + if skill == :sharp { 5s } else { 20s }
          else => false
        }
    }
  }

  claim if result is some(move) {
    @next_plan() is some(plan)
      and move.bot == plan.bot
      and (move.action is :wipe(_)) == (plan.deed == :wipe)
  }

  // A bot never stalls the round. If it has the turn and can't wipe, it's about to name the face.
  claim every bot in @members {
    if bot.is_bot()
        and bot.seat is some(seat)
        and @latest is some(game)
        and game.phase == :turn(seat) {
      if game.wall.shown.all(tile => tile is not none) {
        @sure_since[seat] is not none
      } else if now >= @turn_began + 3s {
        result is not none
      }
    }
  }

  claim every bot in @members {
    if bot.skill is some(skill)
        and bot.seat is some(seat)
        and @latest is some(game)
        and game.phase is :turn(_)
        and game.is_playing(seat)
        and @sure_since[seat] is some(since)
        and now >= since + if skill == :sharp { 5s } else { 20s } {
      result is not none
    }
  }

  proof {
    if @latest is some(game) and game.wall.shown.all(tile => tile is not none) {
      round.bare_wall_leaves_only_truth(game)
    }
  }

  // Naming the plan shows the prover that there is one.
  prove every bot in @members {
    if bot.skill is some(skill)
        and bot.seat is some(seat)
        and @latest is some(game)
        and game.phase == :turn(seat)
        and game.wall.shown.has(none) {
      @has_plan(bot, Plan { due: @turn_began + 3s, deed: :wipe, bot: bot.id, skill, seat })
    }
  }

  plan = try @next_plan()
  if now < plan.due { return none }
  BotMove { bot: plan.bot, action: plan.action(@game()) }
}

// Plans are worked out afresh from the round, so none can outlive it or the bot.
fn Room.next_plan(self) -> Plan? {
  claim if result is some(plan) {
    any member in @members { @has_plan(member, plan) }
  }

  claim every member in @members, plan: Plan {
    if @has_plan(member, plan) { result is some(first) and not goes_before(plan, first) }
  }

  @members.flat_map(member => @plans(member)).min_by(plan => (plan.due, Int(plan.deed), plan.seat))
}

fn Room.plans(self, member: Member) -> List<Plan> {
  claim every plan: Plan { result.has(plan) == @has_plan(member, plan) }

  (some(skill), some(seat)) = (member.skill, member.seat) else return []
  if not @is_in_round() or not @game().is_playing(seat) { return [] }

  var found = List<Plan>()
  if @sure_since[seat] is some(since) {
    found.push(Plan {
      due: since + skill.naming_delay,
      deed: :name_face,
      bot: member.id,
      skill,
      seat,
    })
  }

  if @game().phase == :turn(seat) and not @game().wall.is_all_shown() {
    found.push(Plan { due: @turn_began + wipe_delay, deed: :wipe, bot: member.id, skill, seat })
  }

  found
}

fn Plan.action(self, game: Round) -> Action {
  claim match @deed {
    :name_face => result is :name_face(name)
      and if game.has_only_truth(@seat) and game.phase is :turn(_) and game.is_playing(@seat) {
        game.would_win(@seat, name)
      }
    :wipe => result is :wipe(path) and game.wall.shown[path.spots[0]] is none
  }

  faces = game.view(@seat).remaining
  match @deed {
    :name_face => :name_face(faces[0].name)
    :wipe =>
      :wipe(strategy.choose_wipe(@skill, game.wall, faces) else panic("a tile is still hidden"))
  }
}
