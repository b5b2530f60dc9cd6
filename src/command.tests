expect parse("  JOIN  Ann ") == :join("ann", "main")
expect parse("join ann attic2") == :join("ann", "attic2")
expect parse("") == :blank
expect parse("join") fails Misread { .. }
expect parse("join thirteenchars") fails Misread { .. }
expect parse("join a\u{1b}[2J") fails Misread { .. }
expect parse("wipe C4 c5 D5") == :act(:wipe(Path([23, 30, 31])))
expect parse("wipe") fails Misread { hint: "A wipe covers 1 to 6 tiles, as in wipe C4 C5 D5." }
expect parse("wipe c4 h4") fails Misread { hint: "The tiles run from A1 to G10." }
expect parse("wipe g1 a2") fails Misread { .. }
expect parse("name Opal") == :act(:name_face("opal"))
expect parse("review Ann") == :act(:review_player("ann"))
expect parse("review ann bob") fails Misread { hint: "Type review, or review NAME." }
expect parse("Bot SHARP") == :seat_bot(:sharp)
expect parse("bot easy easy") fails Misread { hint: "Type bot easy, or bot sharp." }
expect parse("dismiss Bot1") == :dismiss("bot1")
expect parse("dismiss") fails Misread { .. }
expect parse(" SCORE ") == :act(:score)
expect parse("score bob") fails Misread { .. }
expect help.lines().any(line => line.starts_with("  score "))
expect parse("Back") == :act(:back)
expect parse("back bob") fails Misread { .. }
expect help.lines().any(line => line.starts_with("  back "))
expect help.lines().all(line => line.char_count() <= 80)

test "any bytes are a command or get a hint of one plain line" (line: List<u8>) {
  _ = parse(line) catch e {
    expect e.hint.bytes.all(b => b is ' '..='~')
    return
  }
}
