// These tests run the real main on a simulated network and clock.
import tasks
import server/scenarios { checkpoint, close, send_sigterm, wait, write_bytes }

fn with_server(scenario: fn()) {
  scenarios.run(main, settings: ["--listen", "127.0.0.1:8090"], scenario)
}

// Sends text on the named connection, which stays open, and returns what arrives within a second.
fn send(connection: Str, text: Str) -> Text {
  write_bytes(connection, text, 1s).bytes().utf8_lossy()
}

fn receive(connection: Str) -> Text { send(connection, "") }

// Seats each player in the main room, on a connection of the same name with nothing left unread.
fn seat(players: [Str]) {
  for player in players {
    expect send(player, "join {player}\n").contains("Welcome, {player}.")
  }

  for player in players { _ = receive(player) }
}

test "players in a room see each other come and go, and other rooms don't" with scenarios {
  with_server(() => {
    expect receive("ann").starts_with("FACES UNDER THE GROUT\n")
    expect send("ann", "who\n") == "! Take a seat first, with join NAME.\n"
    seat(["ann"])
    expect send("cy", "join cy attic\r\n").contains("In room attic: cy")
    expect send("bob", "join Ann\n").ends_with("! Someone in that room has that name.\n")
    expect send("bob", "join bob\n").contains("In room main: ann, bob")
    expect receive("ann") == "bob joined.\n"
    expect send("bob", "join bea\n") == "! You already have a seat.\n"

    close("bob")
    expect receive("ann") == "bob left.\n"
    expect receive("cy") == ""
    expect send("bob", "join bob\n").contains("Welcome, bob.")
  })
}

test "a typo gets a hint, but an endless line or a browser is cut off" with scenarios {
  with_server(() => {
    seat(["ann"])
    expect send("ann", "woh\n") == "! That isn't a command. Type help for the list.\n"
    expect send("ann", "x".repeat(300)) == "That line is too long. Bye.\n"

    reply = write_bytes("browser", "POST / HTTP/1.1\r\nHost: x\r\n\r\njoin eve\n", 1s)
    expect reply.is_closed() and not reply.bytes().contains("Welcome")
  })
}

test "of eight who join at once, six get a seat" with scenarios {
  with_server(() => {
    replies = simulate(only: [], () => tasks.map_index(8, i => send("p{i}", "join p{i}\n")))
    expect replies.count(reply => reply.contains("Welcome")) == 6
    expect replies.count(reply => reply.contains("That room is full")) == 2
  })
}

test "a silent player loses their seat after half an hour" with scenarios {
  with_server(() => {
    seat(["ann"])
    wait(29m)
    seat(["bob"])
    wait(2m)
    expect receive("bob") == "ann left.\n"
  })
}

test "a shutdown doesn't wait for an idle player" with scenarios {
  with_server(() => {
    seat(["ann"])
    since = checkpoint()
    send_sigterm()
    expect since.exit_codes() == [0]
    expect checkpoint().at - since.at < 3000
    expect receive("ann") == "The server is shutting down.\n"
  })
}
