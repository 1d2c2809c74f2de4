// The reindex command.
import server/scenarios {
  CommandResult, check_all_or_nothing, read_file_bytes, run_command, write_file,
}
import ../main { contents, failed, lose_index, printed, with_tool }
import ./casts { night_and, output_at, run_import }

test "reindex restores a missing index" with scenarios {
  with_tool(() => {
    whole = contents("night")
    lose_index()
    expect run_command("show night 2")
      == failed(3, "the recording's index is missing or damaged. Run conrec reindex on it")
    expect run_command("reindex night -o copy") == CommandResult {}
    expect run_command("reindex night") == CommandResult {}
    expect contents("night") == whole and contents("copy") == whole
  })
}

test "reindex saves the start of a damaged recording, but only to another file" with scenarios {
  with_tool(() => {
    damaged = contents("night").replace("KGi0/2", "KGi0/3")
    write_file("night", damaged)
    expect run_command("reindex night") == failed(
      3,
      "the recording is cut short or damaged after 0:00:03.999999. Add --out to save the start",
    )
    expect run_command("reindex night -o night")
      == failed(2, "the output would overwrite the input")
    expect run_command("reindex night -o start")
      == failed(4, "saved up to 0:00:03.999999, and the rest is lost")
    expect run_command("show start end") == printed("r1#show int\nGi0/1 is up\n--More--\n")
    expect contents("night") == damaged
  })
}

test "reindex says when there's nothing to save" with scenarios {
  (size, message) = each(
    (12, "the recording's header is damaged"),
    (60, "the recording is cut short or damaged before its first screen"),
  )
  with_tool(() => {
    write_file("night", contents("night")[..size])
    expect run_command("reindex night -o start") == failed(3, message)
    expect read_file_bytes("start") is none
  })
}

test "reindex doesn't drop a second recording that was appended" with scenarios {
  with_tool(() => {
    both = contents("night") + contents("night")
    write_file("both", both)
    expect run_command("reindex both")
      == failed(3, "other data follows the recording. Add --out to save a copy without it")
    expect contents("both") == both
  })
}

test "reindex doesn't write a lost index over a shorter recording that follows" with scenarios {
  long_cast = night_and(List.filled_by(92, at => output_at(F64(8 + at), "!")))
  with_tool(() => {
    expect run_import(long_cast, spacing: 0) == CommandResult {}
    expect run_command("cut night 2 2 -o part") == CommandResult {}
    long = contents("made")
    both = concat([long[..long.size - 500], contents("part")])
    write_file("both", both)
    expect run_command("reindex both")
      == failed(3, "other data follows the recording. Add --out to save a copy without it")
    expect contents("both") == both
  })
}

const reindex_reads: List<Text> = ["info night", "show night end"]

// If the sync fails and so does taking the index off again, the next run sees a healthy file, and a
// power cut may then lose the index once more. The next two tests check that it lasts in other
// cases.
test "a reindex is all or nothing" with scenarios {
  with_tool(() => {
    lose_index()
    check_all_or_nothing("reindex night", reads: reindex_reads, second_run_lasts: false)
  })
}

test "a reindex to another file is all or nothing" with scenarios {
  with_tool(() => {
    lose_index()
    check_all_or_nothing("reindex night -o copy", reads: ["info copy"])
  })
}

test "a second reindex lasts, after a kill or a power cut" with scenarios {
  with_tool(() => {
    lose_index()
    check_all_or_nothing("reindex night", reads: reindex_reads, except: [:error])
  })
}

test "a second reindex lasts, after a failed sync" with scenarios {
  faults = "error(Disk.sync_yielding, 1, failed(other)), late_power_loss(after_failed_sync, 1)"
  with_tool(() => {
    lose_index()
    check_all_or_nothing("reindex night", reads: reindex_reads, replay: faults)
  })
}
