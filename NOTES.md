# Notes

## Open questions about the spec
- **Which input?** The spec names no format. The command reads asciicast v2 and v3, which asciinema
  writes.
- **Was a phrase visible if it came and went within one timestamp?** A long listing can arrive in one
  piece. `find` reports such a phrase as seen "in passing", since it's in the file, though there's
  no time at which `show` prints it.
- **May an excerpt hint at how much came before it?** It keeps the times of the original's
  snapshots, and those depend on how many bytes had arrived, though not on what they were. Choosing
  new times would make `cut` replay all that it copies, so they're kept. A recording that's imported
  with `--snapshot-every 0` gives no such hint.
- **Is every line feed a line break?** A line editor can also send one just to move down through a
  wrapped command. The two can't be told apart as they arrive, so both end the wrap, and `find`
  takes a phrase that ran over that edge to be gone from then on.
- **Does "any time" include times outside the recording?** They're refused. The last screen of an
  excerpt says nothing about what the console showed later.
- **How large can a screen be?** The spec gives no limit, but a few bytes of input could otherwise
  ask for gigabytes. It's 1,000 columns by 1,000 rows.

## Rules that must always hold
1. Jumping to a moment shows exactly the screen that replaying from the start does, even if the
   snapshot falls inside a control sequence.
2. An excerpt contains nothing that had left the screen before it began, and nothing from after its
   end.
3. An excerpt shows the same screen as the original at every moment that it covers.
4. A search finds every time that a phrase was on the screen, however it was split as it arrived,
   and no other time.
5. A damaged recording is reported, and never shown as a wrong screen.
6. Rebuilding an index never loses or changes what was recorded, and a command that fails leaves no
   half-written recording.
7. Printing a screen never sends the router's control characters to my own terminal.

## Other rules
- The screen at a time includes everything that arrived at exactly that time. So an excerpt leaves
  out text that was erased at the moment it begins.
- Times are kept to the microsecond, up to 100 years. An import fails, and names the line, if a time
  goes backward or a line is malformed.
- Keystrokes, markers, and the header's title and environment aren't stored.
- A session lasts until its last event of any kind.
- Every character takes one cell, even a wide or a combining one. Characters that change the
  direction of text are dropped.
- A resize doesn't reflow text. What doesn't fit is gone for good: columns from the right, and rows
  from the bottom, or from the top if that keeps the cursor on the screen.
- A size over the limit fails an import if it's in the header or an `"r"` event. In a control
  sequence it's ignored, since line noise could produce one.
- A search is exact, including case and spaces. A phrase can run over the right edge where text
  wrapped, but never over a line break. A wrap also ends when the width changes, when the upper row
  is blanked or its end is erased, and when all of the lower row's text is erased from its start.
  Erasing a lower row that's already blank keeps it.
- The time after "until" is the first at which the phrase was gone.
- An excerpt keeps the output within its span as it arrived, including sequences that display
  nothing, such as a window title.
- `-o` replaces an existing file, but never the command's input, whether that's named or redirected
  with `<`. It can't tell which file a pipe comes from.
- Damage to one block leaves the others usable by `show` and `cut`, as long as the index is whole.
  `find` needs them all.
- `reindex` in place refuses a file that's damaged, cut short before its index, or followed by other
  data, and leaves it as it was. What follows the blocks is taken for a damaged index if it's exactly
  as long as the index and no recording begins in it, or if it's the index's start, or zeros. So an
  index that's both cut short and damaged needs `-o`.
- If a failing disk makes `reindex` fail and also stops it from undoing its write, a later power cut
  can lose the index again, even after a rerun. The blocks are safe, and `reindex` restores it.
