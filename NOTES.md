# Notes

## Rules that must always hold
1. Jumping to a moment shows exactly the screen that replaying from the start does, even if the
   snapshot falls inside a control sequence, and whichever build imported the recording.
2. An excerpt shows the same screen as the original at every moment that it covers. It contains
   nothing that had left the screen before it began, and nothing from after its end. If it begins on
   the alternate screen, it holds only as much of the main screen as comes back into view within it.
3. A search finds every time that a phrase was on the screen, however it was split as it arrived,
   and no other time.
4. A damaged recording is reported, and never shown as a wrong screen. What `log` has printed when
   it meets damage is whole lines from the start of the true log.
5. Rebuilding an index never loses or changes what was recorded, and a command that fails leaves no
   half-written recording or log.
6. Printing a screen never sends the router's control characters to my own terminal, and a log never
   holds them.
7. Every new file is its owner's alone from its first byte, whatever the input. A replaced file
   keeps its permissions.
8. Every line of text that scrolled off, or was on a screen that was cleared or that a pager
   scrolled back, is in the log, whole and as it last stood. It's never repeated unless it changed,
   however the output was split.
9. The log of a span is exactly the log of the excerpt cut for that span, wherever snapshots fall.
   So it has nothing that had left the screen for good before the span, and nothing from after it.
10. `ESC M` never changes the text within a row, or the order of the rows that stay on the screen.
11. Neither scrolling back nor a resize joins two pieces of text that weren't side by side. After a
    resize, this covers only text that simply carries on, and not a correction that moves the
    cursor. In a recording from before format 4, rule 1 comes first, so a resize can still join
    text.

## Other rules

### Imports and times
- A screen has at most 1,000 columns and 1,000 rows. A larger size fails an import if it's in the
  header or an `"r"` event. In a control sequence it's ignored, since line noise could produce one.
- Times are kept to the microsecond, up to 100 years. An import fails, and names the line, if a time
  goes backward or a line is malformed.
- Keystrokes, markers, and the header's title and environment aren't stored. An event of any kind
  but `"o"` and `"r"` is ignored, whatever JSON value its data is. Its time is still checked, and a
  session lasts until its last event of any kind.
- A time outside the recording is refused.
- The screen at a time includes everything that arrived at exactly that time. So an excerpt leaves
  out text that was erased at the moment it begins.

### The screen
- A combining character takes a cell of its own. Characters that change the direction of text are
  dropped.
- The right edge acts as on a VT100: the cursor stays on the last column, with a wrap pending, until
  another character comes, and a backspace never goes up a row. Erasing ahead keeps that wrap, as
  README.md says. Any other erase, a deletion, an insertion and `ESC M` cancel it.
- A title or another string, including one that `ESC k` begins, hides all output until BEL, CAN, SUB
  or ESC. The 8-bit controls, U+0080 to U+009F, are dropped, and neither begin nor end a sequence.
- A resize doesn't reflow text. What doesn't fit is gone for good: columns from the right, and rows
  from the bottom, or from the top if that keeps the cursor on the screen. It applies to both
  screens, each by its own cursor.
- Narrowing cuts the cursor off from its row even if the columns that it drops before the cursor are
  blank. Text that carries on is then a line of its own, until a control positions the cursor, or
  brings it back from the right edge by canceling a pending wrap.
- `ESC [ n P` deletes n characters at the cursor, and `ESC [ n @` inserts n blanks, where a missing
  or zero n is 1. What passes the right edge is gone for good.
- `ESC M` keeps the cursor's column. The bottom row that it scrolls off is gone for good.
- The alternate screen starts blank, with the cursor unmoved, and is dropped for good when the main
  one comes back with its wraps and its cursor. `show` and `find` see only the one that's showing,
  and a switch to that one does nothing. The two share the cursor that `ESC 7` saved. `ESC c`
  returns to a blank main screen.
- Besides the cases in README.md, a wrap between two rows ends when the width changes, and when the
  upper row is overwritten with blanks or its end is erased. Erasing the lower row's text ends it
  only if the erase begins at that row's start.

### Searches
- A search is exact, including case and spaces. The time after "until" is the first at which the
  phrase was gone.
- `find` looks after every character, so "in passing" includes half-drawn text, such as `Gi0/1 `
  with its space as `Gi0/10` is printed. It also includes a main screen that comes back and is gone
  again within one timestamp. `log` has that screen's lines, though `show` never prints it.
- An excerpt's first screen has the wraps that the importing build saved. So if that build had other
  rules for them, `find` can differ there from the original. Importing again mends it.

### Logs
- A line has no trailing blanks, and is logged when its last row scrolls off the top. If it has
  partly scrolled off, it stays joined to the top row, whatever is done to that row, until the line
  or the whole screen is logged. That goes for a screen of one row too.
- A screen is cleared by `ESC c`, and by an `ESC [ J` that leaves it blank, even if it already was.
  A resize to the same size, or an `ESC M` that only moves the cursor, doesn't log the screen.
- A line changes when the text of any of its rows does. A row that's erased and redrawn the same has
  changed, even within one timestamp, so a prompt that a shell redraws after a resize is logged
  twice.
- These aren't changes: moving the cursor, scrolling either way, writing a character over the same
  one, coming back from behind the alternate screen, being cut by a resize or by `ESC M`, and
  joining or parting rows. So two rows that were logged apart aren't logged again as one line when
  they're retyped with a wrap.
- With `--from`, the first screen's lines count as not yet logged, and have that time until they
  change. So do those of a hidden main screen, as it comes back into view. `--from start` thus
  leaves out what scrolled by at time 0, which a log without `--from` has.

### Files
- Every recording is written in format 4, which earlier builds refuse. That includes an excerpt or a
  copy of an old one, though it keeps the old controls. `reindex` in place keeps a file's format.
- `-o` replaces an existing file, but never the command's input, whether that's named or redirected
  with `<`. It can't tell which file a pipe comes from.
- Ctrl-C, SIGTERM or SIGHUP during a save removes the unfinished file. After `kill -9` or a power
  cut, it stays as a hidden file beside the output, until that output is next saved.
- Damage to one block leaves the others usable by `show`, `cut` and `log`, as long as the index is
  whole. `find` needs them all.
- `reindex` in place refuses a file that's damaged, cut short before its index, or followed by other
  data, and leaves it as it was. What follows the blocks is taken for a damaged index if it's the
  index's start or zeros, or if it has the index's exact size and no recording begins in it. So an
  index that's both cut short and damaged needs `-o`.
- If a failing disk makes `reindex` fail and also stops it from undoing its write, a later power cut
  can lose the index again, even after a rerun. The blocks are safe, and `reindex` restores it.
