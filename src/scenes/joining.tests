// Taking a seat in a room, and the roll call.
import tasks
import server/scenarios { close }
import ../main { with_server }
import ./client { receive, seat, send }

test "players in a room see each other come and go, and other rooms don't" with scenarios {
  with_server(() => {
    expect receive("ann").starts_with("FACES UNDER THE GROUT\n")
    expect send("ann", "who\n") == "! Take a seat first, with join NAME.\n"
    seat(["ann"])
    expect send("cy", "join cy attic\r\n").contains("In room attic: cy")
    expect send("bob", "join Ann\n").ends_with("! Someone in that room has that name.\n")
    expect send("bob", "join bob\n").contains("In room main: ann, bob")
    expect receive("ann") == "bob joined.\n"
    expect send("bob", "join bea\n") == "! You already have a seat.\n"

    close("bob")
    expect receive("ann") == "bob left.\n"
    expect receive("cy") == ""
    expect send("bob", "join bob\n").contains("Welcome, bob.")
  })
}

test "of eight who join at once, six get a seat" with scenarios {
  with_server(() => {
    replies = simulate(only: [], () => tasks.map_index(8, i => send("p{i}", "join p{i}\n")))
    expect replies.count(reply => reply.contains("Welcome")) == 6
    expect replies.count(reply => reply.contains("That room is full")) == 2
  })
}

test "a welcome, the roll call and the opening wrap between players" with scenarios {
  with_server(() => {
    players = ["a", "b", "c", "d", "e"].map(letter => letter.repeat(12))
    seat(players.map(player => player[..]))
    expect send("flo", "join ffffffffffff\n").contains("""
      Welcome, ffffffffffff. In room main: aaaaaaaaaaaa, bbbbbbbbbbbb, cccccccccccc,
      dddddddddddd, eeeeeeeeeeee, ffffffffffff.
      Type start
      """)
    expect send("flo", "who\n") == """
      In room main: aaaaaaaaaaaa, bbbbbbbbbbbb, cccccccccccc, dddddddddddd,
      eeeeeeeeeeee, ffffffffffff.

      """
    expect send("flo", "start\n").contains("""
      Round 1. The order is aaaaaaaaaaaa, bbbbbbbbbbbb, cccccccccccc, dddddddddddd,
      eeeeeeeeeeee, ffffffffffff. A turn lasts 120s.
      Wipe where
      """)
  })
}
