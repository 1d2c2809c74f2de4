// These tests run the real main on a simulated machine. This file has those that apply to several
// commands, and the helpers for the rest, which are in end_to_end/.
import server/scenarios {
  CommandResult, check_concurrent, read_file_bytes, run_command, start_command, write_file,
}
import unix

// A password scrolls away at 0:02. The erase at 0:04 and the word "down" both arrive in two pieces.
pub const night_cast = """
  \{"version": 2, "width": 20, "height": 3, "timestamp": 1799287200}
  [1, "o", "secret hunter2\\r\\nr1#show int\\r\\n"]
  [2, "o", "Gi0/1 is up\\r\\n--More--"]
  [3, "o", "\\r\\u001b["]
  [4, "o", "KGi0/2 is do"]
  [5, "o", "wn\\r\\nr1#"]
  [6, "r", "10x2"]
  [7, "i", "typed unseen"]
  """

// Runs a test's commands on a machine where `night` has a snapshot before each event.
pub fn with_tool(scene: fn()) {
  scenarios.run(main, autostart: false, files: [("cast", night_cast)], () => {
    expect run_command("import cast -o night --snapshot-every 0") == CommandResult {}
    scene()
  })
}

pub fn printed(stdout: Str) -> CommandResult { CommandResult { stdout } }

pub fn failed(exit_code: u8, message: Str) -> CommandResult {
  CommandResult { exit_code, stderr: "conrec: {message}\n" }
}

pub fn contents(path: Str) -> List<u8> { read_file_bytes(path) else panic("{path} is missing") }

pub fn warned(time: Str) -> CommandResult {
  CommandResult {
    stderr: "conrec: screens may be wrong from {time}, where a control was skipped\n",
  }
}

// Includes the hidden file that a save is writing.
pub fn file_names() -> List<Text> {
  scenarios.main_host().edit_disk(disk => disk.files.keys()).sorted()
}

// Drops the footer and the last of the index.
pub fn lose_index() {
  whole = contents("night")
  write_file("night", whole[..whole.size - 20])
}

test "a save that's asked to stop leaves the old file or the new one, and no other" with scenarios {
  arguments =
    each("import cast -o out", "cut night 2 5 -o out", "reindex night -o out", "log night -o out")
  (signal, exit_code) = each((unix.SignalKind.int, 130), (:term, 143), (:hup, 129))
  with_tool(() => {
    expect run_command(arguments) == CommandResult {}
    saved = contents("out")
    write_file("out", "old")
    names = file_names()
    scenarios.set_disk_fault(:slow(1s))
    process = start_command(arguments)
    expect scenarios.becomes_true(1s, () => file_names() != names)
    process.signal(signal)
    expect process.wait_for_exit(1m) == exit_code and process.stderr() == ""
    expect file_names() == names
    expect contents("out") == "old".bytes or contents("out") == saved
  })
}

table Concurrent | arguments: Str {
  import_cast    | "import cast -o night"
  show           | "show night 4"
  cut            | "cut night 2 5 -o part"
  log            | "log night -o text"
  reindex        | "reindex night"
}

test "two commands at once act as if one ran after the other" with scenarios {
  first = each(Concurrent.all)
  second = each(Concurrent.all)
  has_index = each(true, false)
  with_tool(() => {
    if not has_index { lose_index() }

    // A reindex gives way if an import replaces the file under it.
    check_concurrent(first.arguments, second.arguments, busy: ["changed"])
  })
}

test "a reader that goes away ends the command quietly" with scenarios {
  with_tool(() => {
    process = start_command(each("show night 2", "log night"))
    process.close_output()
    expect process.wait_for_exit(1m) == 141
  })
}
