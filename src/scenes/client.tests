// Helpers that play the server over named connections. Use `send` for the reply to a command,
// `receive` for news that has already been sent, and `await` for news that's still to come.
import server/scenarios { checkpoint, write_bytes }
import ./drawings { Drawing, faces }

pub const away_line = "You're away. Type back to be dealt in.\n"
pub const caveat = "This round's faces may not be counted until it's over."

// Types `text` on the named connection, which stays open. Returns anything unread and the reply,
// which takes a tenth of a second, or returns "" if nothing arrives for a whole second.
pub fn send(connection: Str, text: Str) -> Text {
  write_bytes(connection, text, 1s).bytes().utf8_lossy()
}

// Reads without typing, so it doesn't break a player's silence.
pub fn receive(connection: Str) -> Text { send(connection, "") }

pub fn skip_unread(connections: [Str]) {
  for connection in connections { _ = receive(connection) }
}

// Something that a player read, and when, in milliseconds. A read ends a little after the text
// arrives, so src/room/bots.tests has the exact times.
pub data Heard { text: Text, at: Int }

// For what the clock or a bot will bring: types `text`, and reads on until `wanted` has arrived.
pub fn await(connection: Str, text: Str, wanted: Str, timeout: Duration = 1m) -> Heard {
  reply = scenarios.write_bytes_until(connection, text, timeout, it => it.bytes().contains(wanted))
  heard = Heard { text: reply.bytes().utf8_lossy(), at: checkpoint().at }
  expect heard.text.contains(wanted)
  heard
}

// Seats each player in the main room, on a connection of the same name with nothing left unread.
pub fn seat(players: [Str]) {
  for player in players {
    expect send(player, "join {player}\n").contains("Welcome, {player}.")
  }

  skip_unread(players)
}

// Starts a round for two or more, and returns each one's shortlist.
pub fn start(players: [Str]) -> List<List<Drawing>> {
  [faces(send(players[0], "start\n"))] + players[1..].map(player => faces(receive(player)))
}

// The lines below the heading. Each row is given as its name and five numbers.
pub fn score_of(connection: Str) -> List<Text> {
  skip_unread([connection])
  lines = send(connection, "score\n").lines().map(line => line.words().list().join(" "))
  expect lines[0] == "Player rounds wins wipes for themselves for rivals"
  lines[1..]
}
