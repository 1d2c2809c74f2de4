// Helpers that write a session as an asciicast, and import it as the recording `made`.
import json
import server/scenarios { CommandResult, run_command }
import ../main { night_cast, with_tool }

pub fn output_at(seconds: F64, text: Str) -> Text { "[{seconds}, \"o\", {json.quote(text)}]" }

pub fn resize_at(seconds: F64, columns: Int, rows: Int) -> Text {
  "[{seconds}, \"r\", \"{columns}x{rows}\"]"
}

// A session that begins at 2027-01-07T02:00:00Z.
pub fn cast_of(columns: Int, rows: Int, events: [Text]) -> Text {
  header = "\{\"version\": 2, \"width\": {columns}, \"height\": {rows}, \"timestamp\": 1799287200}"
  "{header}\n{events.join("\n")}"
}

// The session of the recording `night`, which lasts until 0:07, and then these events.
pub fn night_and(events: [Text]) -> Text { "{night_cast}\n{events.join("\n")}" }

pub fn run_import(cast: Str, spacing: Size? = none) -> CommandResult {
  option = if spacing is some(bytes) { " --snapshot-every {bytes}" } else { "" }
  run_command("import - -o made{option}", input: cast)
}

// Like `with_tool`, with the recording `made` as well. The scene is run twice: with a snapshot
// before each event, and with the usual spacing.
pub fn with_made(cast: Str, scene: fn()) {
  spacings: List<Size?> = [0, none]
  with_tool(
    () => for spacing in spacings {
      expect run_import(cast, spacing) == CommandResult {}
      scene()
    }
  )
}
