# Notes

## Open questions about the spec
- **Does rule 14 cover a correction after narrowing?** Today it covers only text that simply carries
  on. A control that moves the cursor, such as a backspace or `ESC 8`, puts it in what's left of the
  row. So `r1#ping 10.20.30.4`, narrowed to 13 columns and then corrected to end in 5, is logged
  again as `r1#ping 10.50`.

## Rules that must always hold
1. Jumping to a moment shows exactly the screen that replaying from the start does, even if the
   snapshot falls inside a control sequence, and whichever build imported the recording.
2. An excerpt contains nothing that had left the screen before it began, and nothing from after its
   end. If it begins on the alternate screen, it holds only as much of the main screen as comes back
   into view within it.
3. An excerpt shows the same screen as the original at every moment that it covers.
4. A search finds every time that a phrase was on the screen, however it was split as it arrived,
   and no other time.
5. A damaged recording is reported, and never shown as a wrong screen.
6. Rebuilding an index never loses or changes what was recorded, and a command that fails leaves no
   half-written recording or log.
7. Printing a screen never sends the router's control characters to my own terminal, and a log never
   holds them.
8. Every new file is its owner's alone from its first byte, whatever the input. A replaced file
   keeps its permissions.
9. Every line of text that scrolled off, or was on a screen that was cleared, is in the log as it
   last stood, and is never repeated unless it changed, however the output was split.
10. The log of a span is exactly the log of the excerpt cut for that span, wherever snapshots fall.
    So it has nothing that had left the screen for good before the span, and nothing from after it.
11. What `log` has printed when it meets damage is whole lines from the start of the true log.
12. `ESC M` never changes the text within a row, or the order of the rows that stay on the screen.
13. Every line that was on the screen when a pager scrolled back is in the log, whole.
14. Neither scrolling back nor a resize joins two pieces of text that weren't side by side.

## Other rules
- A screen has at most 1,000 columns and 1,000 rows.
- A time outside the recording is refused.
- The screen at a time includes everything that arrived at exactly that time. So an excerpt leaves
  out text that was erased at the moment it begins.
- Times are kept to the microsecond, up to 100 years. An import fails, and names the line, if a time
  goes backward or a line is malformed.
- Keystrokes, markers, and the header's title and environment aren't stored.
- An event of any kind but `"o"` and `"r"` is ignored, whatever JSON value its data is. Its time is
  still checked, and a session lasts until its last event of any kind.
- Every character takes one cell, even a wide or a combining one. Characters that change the
  direction of text are dropped.
- The right edge acts as on a VT100: the cursor stays on the last column until another character
  comes, and a backspace never goes up a row. But while that wrap is pending, `ESC [ K` and
  `ESC [ J`, with no number or with 0, leave the cursor's row as it is and the wrap still pending.
  `ESC [ J` still erases the rows below.
- A title or another string, including one that `ESC k` begins, hides all output until BEL, CAN, SUB
  or ESC. The 8-bit controls, U+0080 to U+009F, are dropped, and neither begin nor end a sequence.
- A resize doesn't reflow text. What doesn't fit is gone for good: columns from the right, and rows
  from the bottom, or from the top if that keeps the cursor on the screen.
- When narrowing drops any column before the cursor, even a blank one, text that carries on goes at
  the start of the next row, as a line of its own. That holds if the window is widened again first,
  and after a tab, `ESC [ K`, `ESC [ J` or a switch of screens. It ends once a control positions
  the cursor, or brings it back from the right edge by canceling a pending wrap.
- `ESC [ n P` deletes n characters at the cursor, and `ESC [ n @` inserts n blanks, where a missing
  or zero n is 1. What passes the right edge is gone for good. Both cancel a pending wrap, as
  `ESC [ X` does. Wraps stay, unless the row loses all its text, which ends those into and out of
  it.
- `ESC M` moves the cursor up a row. On the top row it scrolls the screen down instead: a blank row
  comes in, and the bottom row is gone for good. Rows keep their wraps, but the new top and bottom
  rows don't wrap. Either way the cursor keeps its column, and a pending wrap is canceled.
- The alternate screen starts blank, with the cursor unmoved, and is dropped for good when the main
  one comes back with its wraps and its cursor. `show` and `find` see only the one that's showing,
  and a switch to that one does nothing. The two share the cursor that `ESC 7` saved.
- A resize applies to both screens, each by its own cursor. `ESC c` returns to a blank main screen.
- A main screen has come back into view even if it's gone again within one timestamp. So an excerpt
  keeps it, `find` reports it "in passing" and `log` has its lines, though `show` never prints it.
- An import warns only of the controls that README.md lists. `ESC [ 4 ; 20 h`, `ESC [ ? 2 J`,
  `ESC [ ? 7 l` and `ESC [ 8 m` can also leave a wrong screen, and are skipped in silence.
- A size over the limit fails an import if it's in the header or an `"r"` event. In a control
  sequence it's ignored, since line noise could produce one.
- A search is exact, including case and spaces. A phrase can run over the right edge where text
  wrapped, but never over a line break. A wrap also ends when the width changes, when the upper row
  is blanked or its end is erased, and when all of the lower row's text is erased from its start.
  Erasing a lower row that's already blank keeps it.
- Every line feed is a line break, even one that only moves down through a wrapped command.
- A phrase that came and went within one timestamp was on the screen "in passing", though there's no
  time at which `show` prints it. `find` looks after every character, so that includes half-drawn
  text, such as `Gi0/1 ` with its space as `Gi0/10` is printed.
- An excerpt's first screen has the wraps that the importing build saved. So if that build had other
  rules for them, `find` can differ there from the original. Importing again mends it.
- The time after "until" is the first at which the phrase was gone.
- An excerpt keeps the output within its span as it arrived, including sequences that display
  nothing, such as a window title.
- An excerpt keeps the times of the original's snapshots, and the cursor that `ESC 7` saved.
- A log's line is a row with the rows that it wraps on to, without trailing blanks. Blank lines are
  left out. Its time is when the text of any of its rows last changed, which moving the cursor,
  scrolling either way and writing a character over the same one don't do.
- A line is logged whole when its last row scrolls off the top.
- The whole screen that's showing is logged at the log's end, and just before `ESC c`, an `ESC [ J`
  that leaves it blank (even if it already was), an `ESC M` that scrolls it down, a switch to the
  other screen and a change of size. A resize to the same size isn't one.
- A line that has partly scrolled off stays joined to the top row, whatever is done to that row,
  until the line or the whole screen is logged. That goes for a screen of one row too.
- A line isn't logged again unless one of its rows has changed since. Coming back from behind the
  alternate screen isn't a change, and nor is being cut by a resize or by `ESC M`.
- A row that's erased and redrawn the same has changed, even within one timestamp. So a prompt that
  a shell redraws after a resize is logged twice.
- Joining or parting rows isn't a change if their text stays the same. So two rows that were logged
  apart aren't logged again as one line when they're retyped with a wrap.
- With `--from`, a log begins from the screen at that time. Its lines count as not yet logged, and
  have that time until they change. So do those of a hidden main screen, as it comes back into view.
  `--from start` thus leaves out what scrolled by at time 0, which a log without `--from` has.
- Every recording is written in format 4, which earlier builds refuse. That includes an excerpt or a
  copy of an old one, though it keeps the old controls. `reindex` in place keeps a file's format.
- An older recording keeps its screens and their wraps, as rule 1 needs. So a resize can still join
  text there, in spite of rule 14, until the session is imported again.
- `-o` replaces an existing file, but never the command's input, whether that's named or redirected
  with `<`. It can't tell which file a pipe comes from.
- Ctrl-C, SIGTERM or SIGHUP during a save removes the unfinished file. After `kill -9` or a power
  cut, it stays as a hidden file beside the output, until that output is next saved.
- Damage to one block leaves the others usable by `show`, `cut` and `log`, as long as the index is
  whole. `find` needs them all.
- `reindex` in place refuses a file that's damaged, cut short before its index, or followed by other
  data, and leaves it as it was. What follows the blocks is taken for a damaged index if it's the
  index's start or zeros, or if it has the index's exact size and no recording begins in it. So an
  index that's both cut short and damaged needs `-o`.
- If a failing disk makes `reindex` fail and also stops it from undoing its write, a later power cut
  can lose the index again, even after a rerun. The blocks are safe, and `reindex` restores it.
