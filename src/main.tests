// A scene runs the real main on a simulated network and clock. These are about the server and its
// connections, and src/scenes has a file of them for each part of the game.
import server/scenarios { checkpoint, run_command, send_sigterm, write_bytes }
import ./scenes/client { receive, seat, send, skip_unread, start }
import ./scenes/drawings { true_face }

// Without a `turn_time`, the server uses its own default.
pub fn with_server(turn_time: Duration? = none, scene: fn()) {
  var settings: List<Text> = ["--listen", "127.0.0.1:8090"]
  if turn_time is some(time) { settings.extend(["--turn-time", "{time}"]) }
  scenarios.run(main, settings: settings, scene)
}

test "a player who stops reading holds nobody up, and is cut off" with scenarios {
  with_server(() => {
    seat(["ann", "bob", "cy"])
    for _ in 0..60 {
      truth = true_face(start(["ann", "bob"]))
      expect send("ann", "name {truth.title}\n").contains("ann named {truth.title}, and wins!")
      skip_unread(["bob"])
    }

    reply = write_bytes("cy", "", 1s)
    expect reply.is_closed() and reply.bytes().ends_with("\nYou fell too far behind.\n")
    expect send("ann", "who\n").ends_with("In room main: ann (60 wins), bob.\n")
  })
}

test "a typo gets a hint, but an endless line or a browser is cut off" with scenarios {
  with_server(() => {
    seat(["ann"])
    expect send("ann", "woh\n") == "! That isn't a command. Type help for the list.\n"
    expect send("ann", "x".repeat(300)) == "That line is too long. Bye.\n"

    reply = write_bytes("browser", "POST / HTTP/1.1\r\nHost: x\r\n\r\njoin eve\n", 1s)
    expect reply.is_closed() and not reply.bytes().contains("Welcome")
  })
}

test "a shutdown doesn't wait for an idle player" with scenarios {
  with_server(() => {
    seat(["ann"])
    since = checkpoint()
    send_sigterm()
    expect since.exit_codes() == [0]
    expect checkpoint().at - since.at < 3000
    expect receive("ann") == "The server is shutting down.\n"
  })
}

test "a line may have 256 bytes before its newline, and no more" with scenarios {
  with_server(() => {
    seat(["ann"])
    expect send("ann", "who".pad_end(256) + "\n") == "In room main: ann.\n"
    reply = write_bytes("ann", "who".pad_end(257) + "\n", 1s)
    expect reply.is_closed() and reply.bytes().utf8_lossy() == "That line is too long. Bye.\n"
  })
}

test "a command that's malformed gets a hint of its own" with scenarios {
  with_server(() => {
    seat(["ann"])
    for line in ["name\n", "name opal gus\n"] {
      expect send("ann", line) == "! Type name, and then the name above one of your faces.\n"
    }

    expect send("ann", "dismiss\n") == "! Type dismiss, and then the name of a bot.\n"
    expect send("ann", "wipe a1 c1\n")
      == "! Each tile has to share a side with the one before it.\n"
    expect send("ann", "wipe a1 b1 a1\n") == "! A wipe can't go over a tile twice.\n"
  })
}

test "the server needs an address, and a turn of at least a second" with scenarios {
  (arguments, complaint) = each(
    ("", "error: --listen is needed"),
    ("--listen 127.0.0.1:7000 --turn-time 500ms", "error: --turn-time: must be at least 1s"),
  )

  scenarios.run(main, autostart: false, () => {
    outcome = run_command(arguments)
    expect outcome.exit_code == 2 and outcome.stderr.lines().has(complaint)
  })
}
