import server/scenarios {
  CommandResult, check_all_or_nothing, check_concurrent, main_host, read_file, read_file_bytes,
  run_command, start_command,
}
import unix { SignalKind }

fn piece(number: Int) -> List<u8> { "{number},".repeat(20 - number % 20).into_bytes() }

fn joined(count: Size) -> List<u8> { List.filled_by(count, i => piece(i)).flatten() }

// Takes a count of pieces and perhaps a file. Each piece takes a while, so that syncs come between
// them, and piece 50 can't be made.
fn counter() -> u8 {
  arguments = Env.args()
  count = arguments[0].to_int() else panic("it's a number")
  out: Path? = if arguments.size > 1 { some("{arguments[1]}") } else { none }
  write(out, count, if out is none { :nothing } else { :checksum }, i => {
    _ = tasks.sleep(3ms)
    if i == 50 { fail io.Error { path: "input", reason: :busy } }
    piece(i)
  }) catch e {
    return io.report(2, "{e}")
  }

  0
}

fn with_counter(scene: fn()) {
  scenarios.run(counter, autostart: false, files: [("old", "old".bytes), ("a/b", "".bytes)], scene)
}

test "the pieces are written in order, however many there are" with scenarios {
  count = each(0, few_pieces, few_pieces + 1, 45)
  with_counter(() => {
    body = joined(count)
    expect run_command("{count}") == CommandResult { stdout: body.utf8_lossy() }
    for name in ["new", "old", "a/b"] {
      expect run_command("{count} {name}") == CommandResult {}
      expect read_file_bytes(name) == body + crc.crc32(0, body).le_bytes()
    }
  })
}

test "if a piece can't be made, the old file stays" with scenarios {
  with_counter(() => {
    expect run_command("60 old").exit_code == 2
    expect read_file("old") == "old"
  })
}

test "a bad path gets the same message, however many pieces there are" with scenarios {
  with_counter(() => {
    for name in ["a", "new/", "a/new/", "none/new", "old/new"] {
      refusal = run_command("1 {name}")
      expect refusal.exit_code == 2 and run_command("{few_pieces + 1} {name}") == refusal
    }
  })
}

test "whatever fails, a file of many pieces is the old one or the new one" with scenarios {
  with_counter(() => check_all_or_nothing("{few_pieces + 1} old"))
}

test "two runs that write many pieces act as if one ran after the other" with scenarios {
  with_counter(() => check_concurrent("{few_pieces + 1} old", "{few_pieces + 2} old"))
}

fn file_names() -> List<Text> {
  main_host().edit_disk((edit disk) => disk.files.keys().sorted())
}

test "a run that's asked to stop at any moment leaves a whole file, and no other" with scenarios {
  signal = each(SignalKind.int, SignalKind.term, SignalKind.hup)
  count = each(few_pieces, 45)
  delay = each(1ms, 4ms, 10ms, 23ms, 35ms, 1s)
  with_counter(() => {
    names = file_names()
    run = start_command("{count} old")
    has_finished = run.wait_for_exit(delay) is not none
    if not has_finished { run.signal(signal) }
    expect run.wait_for_exit(1s) == if has_finished { 0 } else { Int(signal.exit_code()) }
    expect run.stderr() == ""
    expect file_names() == names

    whole = joined(count) + crc.crc32(0, joined(count)).le_bytes()
    expect read_file_bytes("old") == whole or (not has_finished and read_file("old") == "old")
  })
}
