// What `score` shows.
import tasks
import server/scenarios
import ../main { with_server }
import ./client { await, caveat, receive, score_of, seat, send, start }
import ./drawings { wrong_face }

test "the score starts at zero in the order of the roll call, and only its asker hears"
    with scenarios {
  with_server(() => {
    expect send("ann", "score\n").ends_with("! Take a seat first, with join NAME.\n")
    seat(["ann"])
    _ = send("ann", "bot sharp\n")
    seat(["bob"])
    expect score_of("ann") == ["ann 0 0 0 0 0", "bot1 0 0 0 0 0", "bob 0 0 0 0 0"]
    expect send("ann", "score bob\n") == "! That isn't a command. Type help for the list.\n"
    expect receive("bob") == ""
  })
}

test "a round counts from its deal, even if nobody wins it, but not for a watcher" with scenarios {
  with_server(() => {
    players: List<Str> = ["ann", "bob"]
    seat(players)
    lists = start(players)
    for at, player in players { _ = send(player, "name {wrong_face(lists, at).title}\n") }

    expect send("ann", "start\n").contains("Round 2.")
    seat(["cy"])
    for asker in ["ann", "bob", "cy"] {
      expect score_of(asker) == ["bob 2 0 0 0 0", "ann 2 0 0 0 0", "cy 0 0 0 0 0", caveat]
    }
  })
}

// The last two words of this player's line in a review's totals.
fn review_totals(review: Str, player: Str) -> (Int, Int) {
  totals = review.cut_text("Faces crossed off by").1 else panic("nobody wiped")
  line = totals.lines().first_where(it => it.starts_with("     {player} ")) else panic("no row")
  numbers = line.words().filter_map(word => word.to_int())
  (numbers[0], numbers[1])
}

test "the score adds up the reviews, and a new bot inherits nothing" with scenarios {
  with_server(turn_time: 2s, () => {
    seat(["ann"])
    _ = send("ann", "bot easy\n")
    var reviews = List<Text>()
    for round in 0..3 {
      _ = await("ann", "start\n", "Your turn.")
      _ = await("ann", "wipe c{round + 4} d{round + 4}\n", "Type start for another round.", 10m)
      reviews.push(send("ann", "review\n"))
    }

    rows = [("bot1", 3), ("ann", 0)].map(((player, wins)) => {
      wipes = reviews.sum(review => review.count(". {player} uncovered"))
      totals = reviews.map(review => review_totals(review, player))
      "{player} 3 {wins} {wipes} {totals.sum(it => it.0)} {totals.sum(it => it.1)}"
    })

    expect score_of("ann") == rows
    _ = send("ann", "dismiss bot1\nbot easy\n")
    expect score_of("ann").sorted() == [rows[1], "bot1 0 0 0 0 0"]
  })
}

test "of players who wipe a tile and ask for the score at once, just one is counted"
    with scenarios {
  with_server(() => {
    players: List<Str> = ["ann", "bob", "cy"]
    seat(players)
    _ = start(players)
    lines = "score\nwipe d5\nscore\nwipe d5\n"
    screens = simulate(only: [], () => tasks.map(players, player => send(player, lines)))
    expect screens.map(screen => screen.count("for rivals")) == [2, 2, 2]
    expect score_of("cy") == ["ann 1 0 1 0 0", "bob 1 0 0 0 0", "cy 1 0 0 0 0", caveat]
  })
}
