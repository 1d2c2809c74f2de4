# conrec

conrec is a command for a network engineer who has to show what a router's console displayed at some
moment, such as after a night of maintenance. It stores the session as a binary recording, with
periodic snapshots of the screen and an index. From that it prints the screen at any moment, finds
when a phrase was visible, prints the session as a timed text log, and cuts excerpts that leave out
what had already left the screen.

## Getting started
Build it from the top of this project, and put it on your PATH:

    $ stet build -o tmp/conrec
    $ export PATH="$PWD/tmp:$PATH"

That's a quick build. To ship one, run `stet release -o out/conrec`, which first proves the claims
and runs the tests.

The input is an asciicast (version 2 or 3), such as `asciinema rec` writes. This example imports the
one in examples/, finds when a link went down, and prints the screen at that moment:

    $ conrec import examples/night.cast -o night.rec
    $ conrec find night.rec 'changed state to down'
    0:13:05.200 until 0:15:00.000
    $ conrec show night.rec 13:05.2
    Gi0/2  connected
    Gi0/3  connected
    core-1#
    %LINK-3-UPDOWN: Gi0/2, changed state to down
    core-1#

The session's first minute has a password in it. An excerpt of the outage leaves that out, since it
had scrolled away by then:

    $ conrec log night.rec --to 1:00
    0:00:00.500 core-1(config)#snmp-server community hunter2 RO
    0:00:04.000 core-1(config)#end
    0:00:04.000 core-1#
    $ conrec cut night.rec 13:00 14:00 -o outage.rec
    $ conrec info outage.rec
    start: 0:13:00.000 (2027-01-07T02:13:00.000Z)
    end: 0:14:00.000 (2027-01-07T02:14:00.000Z)
    snapshots: 1

## Commands
| Command | What it does |
|-|-|
| `import CAST -o FILE` | Makes a recording. `-` reads standard input, and `--snapshot-every BYTES` sets how much output comes between snapshots. |
| `info FILE` | Prints the times that it covers. |
| `show FILE TIME` | Prints the screen. `--replay` plays it from the start instead of jumping. |
| `find FILE PHRASE` | Prints each span in which the phrase was on the screen. `--clock` prints dates and times. Put `--` before a phrase such as `--More--`. |
| `log FILE` | Prints the session's lines, each after its time. `--from TIME` and `--to TIME` limit it to a span, `--clock` prints dates and times, `--plain` prints only the text, and `-o FILE` saves it. |
| `cut FILE FROM TO -o FILE` | Saves an excerpt, which is a recording of its own and keeps the session's times. |
| `reindex FILE` | Rebuilds a missing index in place. If more than the index is lost, `-o FILE` saves everything before the damage. |

A time is `start`, `end`, `[[H:]M:]S[.F]` since the session began, or a date and time such as
`2027-01-07T02:13:05Z`.

Every new file is its owner's alone (mode 600), so use `chmod` to share one. A file that `-o`
replaces keeps its permissions.

The exit code is 1 if `find` found nothing, 2 for a bad argument, input or file operation, 3 for a
damaged recording, and 4 if `reindex -o` saved only part of one.

## Logs
A log has each line as it last stood, with its wrapped rows joined and the time of its last change.
Lines come in the order that they scrolled off, whatever their times. The whole screen is logged at
the end, and just before it's cleared, switched, resized or scrolled back. Blank lines are left out,
and a line isn't repeated unless it changed. With `--from`, the log begins from the screen at that
time, and is the same as the log of that span's excerpt. NOTES.md has the finer points.

Every line that was on the screen when a pager scrolled back is in the log, but the log isn't a copy
of the file that you read:
- Lines that a pager draws going back are logged as they were drawn, last line first.
- A long line that it draws a row at a time is logged in pieces.
- Lines that it draws again are new text, so they're logged again.

**An excerpt can hold overwritten text that its log leaves out,** such as a password that was typed
and then erased. So a clean log doesn't mean that the excerpt is safe to pass on.

## Controls
| Kind | Understood |
|-|-|
| Cursor | BS, HT, LF, VT, FF, CR, `ESC 7`, `ESC 8`, and `ESC [` with `A B C D E F G H d f s u` |
| Scroll back | `ESC M`, which moves up a row, or on the top row scrolls the screen down |
| Erase | `ESC c`, and `ESC [` with `J K X` |
| Delete and insert | `ESC [` with `P @` |
| Alternate screen | `ESC [ ? 1049 h` and `l`, or the same with 47 or 1047, alone or in a list |
| Resize | `ESC [ 8 ; ROWS ; COLUMNS t`, and asciicast's `"r"` event |

Other sequences are skipped, which suits colors and titles, including the `ESC k` titles of screen
and tmux. But `ESC D`, `ESC E`, `ESC [ 4 h` and `ESC [` with `L M S T b r` change a console's
screen, so text that they removed can stay on the recorded one. An import that met any says when the
first was complete, on standard error, and still exits with 0:

    conrec: screens may be wrong from 0:00:02.000, where a control was skipped

The rest are skipped in silence, even those that can leave a wrong screen, such as `ESC [ 4 ; 20 h`,
`ESC [ ? 2 J`, `ESC [ ? 7 l` and `ESC [ 8 m`, which conceals text.

`show` and `find` tell you what was on an excerpt's screens, but **an excerpt also holds window
titles, which they don't reveal,** and nor does `log`. It keeps all the output within its span as it
arrived, so a title such as `mysql -phunter2` is passed on with it. That output isn't compressed, so
you can look through the file itself, as with `strings outage.rec`, though text that arrived in
pieces is stored in pieces.

**Import again** any session that an earlier version recorded, in format 1, 2 or 3. Such a recording
still opens, but it keeps the screens that it had, and so do its excerpts and mended copies. So it
can show a screen that you never saw, or a password that had been removed:
- All three formats can lose a colored match's last character at the right edge, join text to a row
  that narrowing cut short, and show an `ESC k` title as text.
- Formats 1 and 2 skip `ESC M`. Format 3 understands it, and is logged by the rules above.
- Format 1 also skips deletions, insertions and the alternate screen.

The file's layout is described at the top of src/recordings.stet.

## Limits
- A wide character, such as `東`, takes one cell here and two on a console. So a correction to such
  text can show wrongly.
- A pager that erases its page a row at a time, as `more -c` does, leaves only its last page in the
  log.
- Moving through a wrapped command can end a `find` span early. bash moves down with a line feed at
  Ctrl-E, and that counts as a line break, so a phrase that ran over the edge is taken to be gone.
- For the same reason, a wrapped command that's entered from its first row, as after Ctrl-A or
  Ctrl-R, is logged in pieces.
- After the window is narrowed past the cursor, text that carries on is a line of its own. But a
  correction that moves the cursor first, as a backspace does, writes over what's left of the row,
  so that row can read as a command that you never ran.
- An excerpt can hint at the length of earlier text, though not at what it said. The times of its
  snapshots depend on how many bytes had arrived, unless the import had `--snapshot-every 0`, and it
  keeps the cursor that `ESC 7` saved.
- `reindex` can't notice a first or last block that was removed whole.
- `log` holds each line in memory until it ends, since its time is printed first. So output that
  wraps all night with no line break takes about twice its size in memory.

## What's proved
The compiler proves the rules in this section for every input, apart from these gaps:
- "The screen" is conrec's own. Apart from the rules on wraps, erasing ahead, narrowing and
  scrolling back, what each control does to it is only tested.
- The proofs for `show`, `find`, `log` and `cut` suppose that the disk gives back what was saved.
- No proof rules out a panic.

A recording is made of blocks, each with a snapshot of the terminal and the output that follows it.

- **Import.** The blocks cover the session with no gap or overlap. Each has exactly the events of
  its span, and the terminal as it was before them, including a half-read control sequence.
- **Show.** At any time in the recording, a jump and `--replay` both give the screen that replaying
  the whole session does. They fail only if a block can't be read.
- **Cut.** An excerpt has the original's screen at every time that it covers, and cutting it again
  gives the same session as cutting the original. Its blocks hold only:
  - the terminal at its start
  - the events within it, including output that's never displayed, such as a window title
  - the times of the original's snapshots (see Limits)
  - if it begins on the alternate screen, the main one as that first comes back into view, even in
    passing. If that doesn't come back within the excerpt, it's left out.
- **Find.** Its spans cover exactly the times at which the phrase was on the screen, in order and
  each in one piece. Outside those spans and their ends, it says "in passing" exactly when the
  phrase came and went within one timestamp. A phrase runs on to the next row only where the text
  wrapped, so it's missed where a pager drew the two rows separately.
- **Log.** Its lines and times follow the rules in src/logbooks.stet, wherever snapshots fall. With
  `--from`, it's the same as the log of that span's excerpt. If a block can't be read, the lines so
  far are the start of the true log.
- **Keeping lines.** Before a screen is scrolled back, cleared, switched or resized, each of its
  lines that has changed and isn't blank is logged whole. Nothing else is logged then, and no text
  is held over to join a later row. When a changed row scrolls off the top, its text is somewhere in
  the log, and that it's in the right line is only tested. A row that's erased first isn't kept.
- **Not repeating lines.** Once everything has been logged, nothing more is until some text changes.
  That a change doesn't make other lines repeat is only tested.
- **Split output.** Output that's split in two at any character leaves the same terminal as in one
  piece, and the same log if both pieces have the same time.
- **The screen.** It stores no text beyond its edges. A row stores only what it displays, and
  whether it wraps. A deletion or an insertion changes no other row's text.
- **Wraps.** A wrap between two rows ends at a line feed, when the upper row is erased whole, and
  when a lower row that has text is. A deletion or an insertion ends only the wraps of a row that
  loses all its text. Erasing a lower row that's already blank keeps the wrap. So if its text was
  overwritten with spaces, an excerpt can show that a row once ran on.
- **Erasing ahead.** In a new import, `ESC [ K` and `ESC [ J`, with no number or with 0, leave the
  cursor and the text before it in its row. While a wrap is pending, that's the whole row, and the
  wrap stays pending. `ESC [ J` leaves the rows below blank.
- **Narrowing.** In a new import, if narrowing drops a column before the cursor, a character that
  comes next isn't joined to the row above, and begins its own row, even after another resize. That
  this outlasts colors, tabs, erasing ahead and a switch of screens is only tested.
- **Scrolling back.** `ESC M` never changes the text within a row, or the order of the rows that
  stay on the screen. With the cursor on the top row, a blank row comes in, and the others move down
  with their wraps. The new bottom row doesn't wrap. A hidden main screen is left alone.
- **Printing.** A printed screen has no control character but the newline, and no mark that changes
  the direction of text. The same goes for each line of a log.
- **Files.** A block decodes to what was encoded, and a damaged size never causes a read past the
  file's end. `reindex` in place writes only after the blocks that it found and the mark that ends
  them. `reindex -o` copies all the blocks that it found, unchanged. Every other file is written by
  Stet's all-or-nothing save, with Ctrl-C handled.

## What's checked as it runs
As conrec reads a recording, it checks each frame's checksum, that each block is well formed and is
the one that the index names, and that the index has no gaps.

## What's only tested
- The proofs take from the code the rest of what each control does, which rows are joined by a wrap,
  and how a screen is laid out as text. Tests compare these with a separate plain model, on
  generated sessions that are split at any character.
- No proof says that the rules in src/logbooks.stet are the right ones. Tests compare logs with
  another plain model, on generated sessions and spans. They also compare them with the file that a
  generated pager showed, and with text that was typed between resizes.
- `log` writes its lines out whole and with their times, and reads only its span's blocks.
- The command line, asciicasts and times are read rightly, and `find` prints the times that it
  found.
- The blocks that are saved are the ones that are read back, and recordings in all four formats keep
  their screens.
- An import warns of the skipped controls that are listed above, and gives the time of the first.
- New, unfinished and replaced files have the permissions that are described above.
- On generated sessions, an excerpt's bytes are the same whatever text was outside it, and whether
  it's cut from the original or from another excerpt. Only these tests say that the terminal at its
  start remembers no text but that of its two screens.
- Damage is noticed, and `reindex` finds the whole blocks before it. Tests change each byte of a
  sample, and cut the sample at each length.
- `reindex` doesn't take other data for an index, on generated files.
- A command refuses an output that's also its input.
- Ctrl-C, kills, power cuts, failing disks and two commands at once are tried in simulation.
- The built program is run on sessions of 500,000 lines, and on a screen of 1,000 by 1,000.
