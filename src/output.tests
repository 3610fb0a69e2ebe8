import server/scenarios {
  CommandResult, check_all_or_nothing, check_concurrent, read_file, read_file_bytes, run_command,
}

fn piece(number: Int) -> List<u8> { "{number},".repeat(20 - number % 20).into_bytes() }

fn joined(count: Size) -> List<u8> { List.filled_by(count, i => piece(i)).flatten() }

// Takes a count of pieces and perhaps a file. Each piece takes a while, so that syncs come between
// them, and piece 50 can't be made.
fn counter() -> u8 {
  arguments = Env.args()
  count = arguments[0].to_int() else panic("it's a number")
  out: Path? = if arguments.size > 1 { some("{arguments[1]}") } else { none }
  write(out, count, if out is none { :nothing } else { :checksum }, i => {
    _ = tasks.sleep(3ms)
    if i == 50 { fail io.Error { path: "input", reason: :busy } }
    piece(i)
  }) catch e {
    return io.report(2, "{e}")
  }

  0
}

fn with_counter(scene: fn()) {
  scenarios.run(counter, autostart: false, files: [("old", "old".bytes), ("a/b", "".bytes)], scene)
}

test "the pieces are written in order, however many there are" with scenarios {
  count = each(0, few_pieces, few_pieces + 1, 45)
  with_counter(() => {
    body = joined(count)
    expect run_command("{count}") == CommandResult { stdout: body.utf8_lossy() }
    for name in ["new", "old", "a/b"] {
      expect run_command("{count} {name}") == CommandResult {}
      expect read_file_bytes(name) == body + crc.crc32(0, body).le_bytes()
    }
  })
}

test "if a piece can't be made, the old file stays" with scenarios {
  with_counter(() => {
    expect run_command("60 old").exit_code == 2
    expect read_file("old") == "old"
  })
}

test "a bad path gets the same message, however many pieces there are" with scenarios {
  with_counter(() => {
    for name in ["a", "new/", "a/new/", "none/new", "old/new"] {
      refusal = run_command("1 {name}")
      expect refusal.exit_code == 2 and run_command("{few_pieces + 1} {name}") == refusal
    }
  })
}

test "whatever fails, a file of many pieces is the old one or the new one" with scenarios {
  with_counter(() => check_all_or_nothing("{few_pieces + 1} old"))
}

test "two runs that write many pieces act as if one ran after the other" with scenarios {
  with_counter(() => check_concurrent("{few_pieces + 1} old", "{few_pieces + 2} old"))
}
