// What each format of recording understands.
//
// A change to what a control puts on the screen needs a new format, since the snapshots in older
// recordings would no longer match a replay. To add one, add a row to each table and move `newest`.
// Then ask `Controls.has` wherever the code differs, and leave what the older formats do.

// Which controls a terminal understands. A recording keeps those of the build that imported it.
// No checksum covers a file's signature, so a flipped bit mustn't turn one into another.
pub table Controls | signature: Str {
  format_1         | "CONREC\x00\x01"
  format_2         | "CONREC\x00\x02"
  format_3         | "CONREC\x00\x04"
  format_4         | "CONREC\x00\x08"
}

// The controls of a new import.
pub const newest = Controls.format_4

// Each rule that the first format lacks, and the format that brought it in.
pub table Feature   | since: Controls {
  shifting_cells    | :format_2  // ESC [ P deletes characters, and ESC [ @ inserts blanks.
  alternate_screen  | :format_2  // ESC [ ? begins a list of modes, which can switch screens.
  reverse_line_feed | :format_3  // ESC M moves up, or scrolls the screen down.
  sparing_the_edge  | :format_4  // ESC [ K and ESC [ J spare the last column if a wrap is pending.
  cutting_off       | :format_4  // Text that carries on after narrowing can begin a new line.
  tmux_titles       | :format_4  // ESC k begins a title.
}

pub fn Controls.has(self, feature: Feature) -> Bool { Int(self) >= Int(feature.since) }

claim every feature: Feature { newest.has(feature) }
