// The state that all connections share: the rooms, and an outbox for each seated client. Only a
// client's own task writes to its socket, so a slow reader holds nobody up.
import shared_state { SharedState, Table, Tx, Visitor }
import tasks
import ./command { Action, Name }
import ./room { ClientId, JoinRefusal, Message, Room }
import ./strategy { Skill }

const max_outbox_size = 128 << 10  // A client that falls further behind is disconnected.
const tick = 250ms                 // well within the second by which a bot may be late
const wakeups = tasks.Notify.new()

pub shared port Shared = SharedState<Hall>

// What a client has yet to be sent. If `is_last` is set, its connection ends after that.
pub data Outbox { text: Text = "", is_last: Bool = false }

data Client { room: Name, outbox: Outbox = Outbox {} }

pub type Hall {
  rooms: Table<Name, Room> = Table(),
  clients: Table<ClientId, Client> = Table(),
  clients_ever: Int = 0,  // including bots
  turn_time: Duration,
}

fn Hall.visit_tables(edit self, edit visitor: Visitor) {
  @rooms.visit(edit visitor)
  @clients.visit(edit visitor)
}

pub fn new(turn_time: Duration) -> SharedState<Hall> {
  shared_state.new(Hall { turn_time }, Hall.visit_tables)
}

// Wakes this client's task, to send what's in its outbox or to ask again if its silence is excused.
pub fn wakeup_for(id: ClientId) -> tasks.Notify { wakeups.derive(Int(id)) }

// Seats a player, and opens the room if nobody is in it.
pub fn Hall.join(edit self, edit tx: Tx, player: Name, name: Name) -> ClientId fails JoinRefusal {
  id = ClientId(@clients_ever)
  messages = @rooms.get_or_insert(name, Room(name, @turn_time)).join(id, player, Clock.monotonic())
  @clients_ever += 1
  @clients.put(id, Client { room: name })
  @deliver(edit tx, messages)
  id
}

// The last person to leave a room closes it, bots and all.
pub fn Hall.leave(edit self, edit tx: Tx, id: ClientId) {
  name = @clients.at(id).room
  messages = @rooms.at_to_edit(name).leave(id, Clock.monotonic())
  if not @rooms.at(name).has_people() { @rooms.remove(name) }
  @clients.remove(id)
  @deliver(edit tx, messages)
}

pub fn Hall.seat_bot(edit self, edit tx: Tx, asker: ClientId, skill: Skill) {
  name = @clients.at(asker).room
  messages = @rooms.at_to_edit(name).seat_bot(asker, ClientId(@clients_ever), skill)
  @clients_ever += 1
  @deliver(edit tx, messages)
}

pub fn Hall.dismiss(edit self, edit tx: Tx, asker: ClientId, bot: Name) {
  name = @clients.at(asker).room
  messages = @rooms.at_to_edit(name).dismiss(asker, bot, Clock.monotonic())
  @deliver(edit tx, messages)
}

pub fn Hall.act(edit self, edit tx: Tx, id: ClientId, action: Action) {
  claim before Room.act(_, actor, asked, _, _) { actor == id and asked == action }

  name = @clients.at(id).room
  messages = @rooms.at_to_edit(name).act(id, action, Clock.monotonic(), fresh_seed())
  @deliver(edit tx, messages)
}

// Runs in the background until the server stops. A panic in one room leaves the others running.
pub fn keep_time() {
  var now = Clock.monotonic()
  while tasks.sleep(tick) is :woke {
    last_tick = replace(edit now, Clock.monotonic())
    wake_those_whose_grace_ended(last_tick, now)

    for name in shared_state.read(Shared, state => state.rooms_to_catch_up(now)) {
      tasks.isolated(() => {
        shared_state.change(Shared, (state, tx) => state.catch_up(edit tx, name))
      }) catch why {
        Log.line("couldn't keep time in room {name}: {why}")
      }

      if not tasks.yield_now() { return }  // People's commands go between the rooms.
    }
  }
}

// See room/silence.stet for why.
fn wake_those_whose_grace_ended(since: MonotonicTime, now: MonotonicTime) {
  ids = shared_state.read(Shared, state => {
    names = state.rooms.keys_where((_, each) => since < each.grace_ends() <= now)
    names.flat_map(name => state.rooms.at(name).member_ids())
  })

  for id in ids { wakeup_for(id).wake_all() }
}

fn Hall.rooms_to_catch_up(self, now: MonotonicTime) -> List<Name> {
  @rooms.keys_where((_, each) => each.is_overdue(now) or each.has_due_move(now))
}

// Makes the bots' moves that are due, and then ends a person's turn if it has run out.
fn Hall.catch_up(edit self, edit tx: Tx, name: Name) {
  edit lagging = @rooms.get_to_edit(name) else return  // Everyone may have left since.
  now = Clock.monotonic()
  var messages = List<Message>()
  while lagging.due_move(now) is some(move) {
    messages.append(lagging.act(move.bot, move.action, now, fresh_seed()))
  }

  messages.append(lagging.end_overdue_turn(now))
  @deliver(edit tx, messages)
}

fn fresh_seed() -> u64 { Random.bytes(8).load_le64(0) }

pub fn Hall.excuses_silence(self, id: ClientId) -> Bool {
  @rooms.at(@clients.at(id).room).excuses_silence(id, Clock.monotonic())
}

pub fn Hall.has_output(self, id: ClientId) -> Bool { not @clients.at(id).outbox.text.is_empty() }

pub fn Hall.take_outbox(edit self, id: ClientId) -> Outbox {
  replace(edit @clients.at_to_edit(id).outbox, Outbox {})
}

fn Hall.deliver(edit self, edit tx: Tx, messages: [Message]) {
  // Unless a client has fallen behind, it gets the messages that are addressed to it, and no
  // others.
  claim every id: ClientId {
    if @clients.get(id) is some(client) and not client.outbox.is_last {
      (old @clients).get(id) is some(was)
        and client.outbox.text == was.outbox.text + text_for(id, messages)
    }
  }

  // Nobody is cut off while what's waiting for them fits in 128 KB.
  claim every id: ClientId { keeps_up(old self, self, id, messages) }

  for at, message in messages {
    invariant every id: ClientId { keeps_up(old self, self, id, messages[..at]) }
    invariant every id: ClientId {
      if @clients.get(id) is some(client) and not client.outbox.is_last {
        (old @clients).get(id) is some(was)
          and client.outbox.text == was.outbox.text + text_for(id, messages[..at])
      }
    }

    edit outbox = @clients.at_to_edit(message.to).outbox
    if outbox.is_last { continue }
    outbox.is_last = outbox.text.size + message.text.size > max_outbox_size
    outbox.text.add(if outbox.is_last { "You fell too far behind.\n" } else { message.text[..] })
    tx.wake_all(wakeup_for(message.to))
  }
}

spec fn text_for(id: ClientId, messages: [Message]) -> [u8] {
  messages.filter(message => message.to == id).flat_map(message => message.text.bytes)
}

spec fn keeps_up(before: Hall, after: Hall, id: ClientId, messages: [Message]) -> Bool {
  if before.clients.get(id) is some(was)
      and not was.outbox.is_last
      and was.outbox.text.size + text_for(id, messages).size <= 128 * 1024 {
    after.clients.get(id) is some(client) and not client.outbox.is_last
  }
}
