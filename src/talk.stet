// Handles one connection: first until the player has a seat, and then until they leave.
import net
import shared_state
import tasks
import server/listener
import ./command { Command, Name }
import ./hall { Shared }
import ./room { ClientId, max_silence }

const max_line_size = 256

pub const options: listener.Options = listener.Options {
  idle_timeout: max_silence,
  shutdown_timeout: 4s,
  memory_per_connection: 256 << 10,  // a full outbox, and a share of a room
  limits: tasks.Limits { cpu: :per_slice(10s), memory: 8 << 20 },
}

const greeting = """
  FACES UNDER THE GROUT
  Type join NAME to take a seat, or help for the rules.

  """

// However the connection ends, its Guest is dropped, and that frees the seat.
unique type Guest { id: ClientId } cleanup leave(id)

fn leave(id: ClientId) {
  shared_state.change(Shared, (state, tx) => state.leave(edit tx, id))
}

pub fn handle_connection(edit connection: listener.Connection) {
  connection.send(greeting)
  guest = wait_for_join(edit connection) else return connection.send("Bye.\n")
  serve_guest(edit connection, guest)
}

// Returns none if the client quits without joining.
fn wait_for_join(edit connection: listener.Connection) -> Guest? {
  loop {
    connection.mark_idle()
    line = connection.read_line(max_line_size)
    match understand(edit connection, line) else continue {
      :join(player, name) => {
        if join(edit connection, player, name) is some(guest) { return guest }
      }
      :seat_bot(_) | :dismiss(_) | :act(_) =>
        connection.send("! Take a seat first, with join NAME.\n")
      :help => connection.send(command.help)
      :quit => return none
      :blank => {}
    }
  }
}

fn join(edit connection: listener.Connection, player: Name, name: Name) -> Guest? {
  id = shared_state.change(Shared, (state, tx) => state.join(edit tx, player, name)) catch e {
    connection.send(match e {
      :name_taken => "! Someone in that room has that name.\n"
      :room_full => "! That room is full. Open another, with join NAME ROOM.\n"
    })

    return none
  }

  Guest { id }
}

fn serve_guest(edit connection: listener.Connection, guest: Guest) {
  id = guest.id
  loop {
    outbox = shared_state.change(Shared, (state, _) => state.take_outbox(id))
    connection.send(outbox.text)
    if outbox.is_last { return }

    // This loop comes around again whenever the answer changes. See room/silence.stet.
    is_excused = shared_state.read(Shared, state => state.excuses_silence(id))
    connection.idle_timeout = if is_excused { forever } else { max_silence }

    connection.mark_idle()
    line = connection.read_line_or(
      max_line_size,
      hall.wakeup_for(id),
      () => shared_state.read(
        Shared,
        state => state.has_output(id) or state.excuses_silence(id) != is_excused,
      ),
    ) else continue

    match understand(edit connection, line) else continue {
      :join(_, _) => connection.send("! You already have a seat.\n")
      :seat_bot(skill) =>
        shared_state.change(Shared, (state, tx) => state.seat_bot(edit tx, id, skill))
      :dismiss(bot) => shared_state.change(Shared, (state, tx) => state.dismiss(edit tx, id, bot))
      :act(action) => shared_state.change(Shared, (state, tx) => state.act(edit tx, id, action))
      :help => connection.send(command.help)
      :quit => return connection.send("Bye.\n")
      :blank => {}
    }
  }
}

// People make typos, so a line that isn't a command gets a hint and the connection stays open.
fn understand(edit connection: listener.Connection, line: [u8]) -> Command? {
  command.parse(line) catch e {
    connection.send("! {e.hint}\n")
    return none
  }
}

pub fn send_goodbye(socket: net.Conn, reason: listener.EndReason) {
  text = match reason {
    :full => "The server is full. Try again later.\n"
    :draining => "The server is shutting down.\n"
    :idle => "You've been silent for too long. Bye.\n"
    :too_long => "That line is too long. Bye.\n"
    :stopped(_) | :closed | :aborted => return
  }

  _ = Net.write(socket, text)
}
