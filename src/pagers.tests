// Generated sessions in a pager, which draws its pages as less does.
import ./model { Side }

pub type Length = Int where 1 <= it <= 7
pub type Key = forward(rows: Side) | back(rows: Side)

// `lengths` are those of the file's lines. The screen has a page of rows, and a prompt below them.
pub data Pager { columns: Side, page: Side, lengths: [Length; 8], keys: List<Key> }

// No character comes twice in the file, so any piece of text shows where it's from.
pub fn Pager.file(self) -> List<Text> {
  List.filled_by(@lengths.size, line => {
    List.filled_by(@lengths[line], at => "{Char(u8(Int('A') + 7 * line + at))}").join("")
  })
}

// One row of a line.
data Piece { line: Text, text: Text }

// `read` has the lines that were drawn in one go, and every row that was drawn at all.
pub data Reading { output: Text = "", read: List<Text> = [] }

fn Reading.draw_down(edit self, pieces: [Piece]) {
  var drawn = ""
  for piece in pieces {
    drawn.add(piece.text)
    @output.add(piece.text + if piece.line.ends_with(piece.text) { "\r\n" } else { " \x08" })
    @read.push(if drawn.ends_with(piece.line) { piece.line } else { piece.text })
  }
}

fn Reading.draw_up(edit self, pieces: [Piece]) {
  for piece in reverse pieces {
    @output.add("\x1b[H\x1bM{piece.text}\r\n")
    @read.push(piece.text)
  }
}

// Draws the first page, follows each key, and quits.
pub fn Pager.run(self) -> Reading {
  pieces = @file().flat_map(line => {
    List.filled_by(line.size.ceil_div(@columns), row => {
      Piece { line, text: line[row * @columns..].first_bytes(@columns) }
    })
  })

  prompt = "\x1b[{@page + 1}H\x1b[K:\r\x1b[K"
  var reading = Reading {}, top = 0
  reading.draw_down(pieces[..@page])
  reading.output.add(prompt)
  for key in @keys {
    was = top
    match key {
      :forward(rows) => {
        top = min(top + rows, pieces.size - @page)
        reading.draw_down(pieces[was + @page..top + @page])
      }
      :back(rows) => {
        top = max(top - rows, 0)
        reading.draw_up(pieces[top..was])
      }
    }

    reading.output.add(prompt)
  }

  reading
}
