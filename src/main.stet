// The command line of conrec, and its messages and exit codes.
import cli
import io
import sockets
import system
import ./times { Time }
import ./commands { Refusal, Stamp }
import ./recordings { Damage }

// Stores router console sessions, and shows their screen at any moment. A TIME is start, end,
// [[H:]M:]S[.F] since the session began, or a date and time such as 2027-01-07T02:13:05Z.
type Command =
  | import_cast(cast: cli.FileOrDash, Import)  // turn an asciicast (or -) into a recording
  | info(recording: cli.File)  // print what times a recording covers
  | show(recording: cli.File, time: Text, Show)  // print the screen at a time
  | find(recording: cli.File, phrase: Text, Find)  // print when a phrase was on the screen
  | log(recording: cli.File, Logging)  // print a session's lines, with their times
  | cut(recording: cli.File, from: Text, to: Text, Cut)  // save a span as a recording of its own
  | reindex(recording: cli.File, Reindex)  // rebuild a missing or damaged index

data Import {
  out: cli.File,          // the recording to write
  snapshot_every: Size?,  // bytes of events between snapshots (by default, 8 screenfuls)
}

data Show {
  replay: Bool,  // replay from the start, and don't jump to a snapshot
}

data Find {
  clock: Bool,  // print dates and times in UTC
}

data Logging {
  from: Text?,       // begin from the screen at this time
  to: Text = "end",  // stop at this time
  clock: Bool,       // print dates and times in UTC
  plain: Bool,       // print only the text
  out: cli.File?,    // save the log here, and print nothing
} where not (clock and plain), "--clock and --plain can't be used together"

data Cut {
  out: cli.File,  // the excerpt to write
}

data Reindex {
  out: cli.File?,  // leave the recording alone, and save what's undamaged here
}

Command is cli.Cli { import_cast as "import" }

Import is cli.Cli {
  out as "-o --out FILE", snapshot_every as "--snapshot-every BYTES"
}

Logging is cli.Cli {
  from as "--from TIME", to as "--to TIME", out as "-o --out FILE"
}

Cut is cli.Cli { out as "-o --out FILE" }
Reindex is cli.Cli { out as "-o --out FILE" }

// A file is saved whole or not at all. Only rebuilding an index writes in place.
claim never uses files except [files.read, io.save_with, recordings.rebuild_index]

// No save is made where Ctrl-C would end the program before it removes the unfinished file.
claim before io.save_with(_, _, _) inside sockets.until_signal { true }

const exit_not_found = 1
const exit_refused = 2
const exit_damaged = 3
const exit_partly_saved = 4

fn is_standard_input(path: Path) -> Bool {
  Stdin.stat_file() is :ok(input) and io.stat(path) is some(file) and file.is_same_file(input)
}

// `input` is none for standard input.
fn check_separate(input: Path?, out: cli.File) {
  is_same = match input {
    some(path) => io.is_same_file(path, out.path())
    none => is_standard_input(out.path())
  }

  if is_same { fail Refusal.output_is_input }
}

fn print(text: Str) { io.with_stdout(add => add(text)) }

// At Ctrl-C or another request to stop, this cancels `work`, so that its save removes the
// unfinished file. The signal then ends the program as usual.
fn until_stopped<R, E>(work: fn() -> R fails E) -> R {
  (outcome, received) = sockets.until_signal([:int, :term, :hup], 5s, work)
  if received is some(signal) { Signals.exit_with_signal(signal) }
  outcome
}

fn log(file: cli.File, options: Logging) {
  if options.out is some(out) { check_separate(file.path(), out) }
  recording = recordings.open(file.path())
  from: Time? = if options.from is some(text) { commands.resolve(recording, text) } else { none }
  to = commands.resolve(recording, options.to)
  stamp: Stamp = if options.plain { :omitted } else if options.clock { :clock } else { :elapsed }
  match options.out {
    none => io.with_stdout(write => commands.log(recording, from, to, stamp, write))
    some(out) => until_stopped(() => {
      io.save_with(out.path(), write => commands.log(recording, from, to, stamp, write))
    })
  }
}

fn run(command: Command) -> u8 {
  match command {
    :import_cast(cast, options) => {
      check_separate(cast.path(), options.out)
      first_skip = until_stopped(() => {
        input = io.reader_or_stdin(cast.path())
        commands.import_cast(input, options.out.path(), options.snapshot_every)
      })

      if first_skip is some(time) {
        from = times.format(time)
        return report(0, "screens may be wrong from {from}, where a control was skipped")
      }
    }
    :info(file) => print(commands.info(recordings.open(file.path())))
    :show(file, when, options) => {
      recording = recordings.open(file.path())
      print(commands.show(recording, commands.resolve(recording, when), options.replay))
    }
    :find(file, phrase, options) => {
      lines = commands.find(recordings.open(file.path()), phrase, options.clock)
      if lines.is_empty() { return exit_not_found }
      print(lines)
    }
    :log(file, options) => log(file, options)
    :cut(file, from, to, options) => {
      check_separate(file.path(), options.out)
      recording = recordings.open(file.path())
      start = commands.resolve(recording, from)
      end = commands.resolve(recording, to)
      until_stopped(() => commands.cut(recording, start, end, options.out.path()))
    }
    :reindex(file, Reindex { out: none }) => recordings.rebuild_index(file.path())
    :reindex(file, Reindex { out: some(out) }) => {
      check_separate(file.path(), out)
      if until_stopped(() => commands.salvage(file.path(), out.path())) is some(end) {
        return report(exit_partly_saved, "saved up to {times.format(end)}, and the rest is lost")
      }
    }
  }

  0
}

fn describe_refusal(refusal: Refusal) -> Text {
  match refusal {
    :bad_line(number, problem) => "line {number}: {problem.message}"
    :output_is_input => "the output would overwrite the input"
    :not_a_time(text) => "\"{text}\" isn't a time. Write one such as 90, 1:02:03.5 or end"
    :not_a_phrase => "a phrase must be printable text on one line, and not only spaces"
    :no_clock => "the recording doesn't say at what date and time it began"
    :excerpt_ends_before_start => "the excerpt would end before it starts"
    :log_ends_before_start => "the log would end before it starts"
    :outside(start, end) => "the recording only covers {times.format(start)} to {times.format(end)}"
  }
}

fn describe_damage(damage: Damage) -> Text {
  match damage {
    :not_a_recording => "the file isn't a recording that this version can read"
    :bad_header => "the recording's header is damaged"
    :bad_index => "the recording's index is missing or damaged. Run conrec reindex on it"
    :no_blocks => "the recording is cut short or damaged before its first screen"
    :incomplete(end) =>
      "the recording is cut short or damaged after {times.format(end)}. Add --out to save the start"
    :trailing_bytes => "other data follows the recording. Add --out to save a copy without it"
    :bad_block(start, end) =>
      "the recording is damaged from {times.format(start)} to {times.format(end)}"
  }
}

// Prints the message on standard error, with any control characters escaped, and returns the code.
fn report(exit_code: u8, message: Str) -> u8 {
  io.report(exit_code, "conrec: {system.unquoted_line(message)}")
}

fn main() -> u8 {
  system.private_file_modes()  // A session can hold passwords.
  command = cli.read<Command>("conrec") catch e { return cli.report(e) }
  run(command) catch e {
    match e {
      Refusal(refusal) => report(exit_refused, describe_refusal(refusal))
      Damage(damage) => report(exit_damaged, describe_damage(damage))
      io.Error(error) if error.reason is :canceled => exit_refused  // The signal takes its place.
      io.Error(error) => report(exit_refused, "{error}")
    }
  }
}
