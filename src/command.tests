expect parse("  JOIN  Ann ") == :join("ann", "main")
expect parse("join ann attic2") == :join("ann", "attic2")
expect parse("") == :blank
expect parse("join") fails Misread { .. }
expect parse("join thirteenchars") fails Misread { .. }
expect parse("join a\u{1b}[2J") fails Misread { .. }

test "any bytes are a command or get a hint of one plain line" (line: List<u8>) {
  _ = parse(line) catch e {
    expect e.hint.bytes.all(b => b is ' '..='~')
    return
  }
}
