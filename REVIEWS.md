# Reviews
Bugs 1 to 4 below have been fixed, and `ESC [ K` now spares the last column while a wrap is pending.
On the other questions, the owner has decided that the program stays as it is.

## 2027-01-08, at d766e9e
Two bugs, both in the log of a pager that scrolls back. Each follows the letter of NOTES.md, so its
rules have to change with the cure. In both, `import` and `log` exit with 0 and warn of nothing.

### Bug 1: paging back loses lines from the log, and cuts others short
In `less` on a 392-line file at 80 by 24, press space, `b` and `q`. Lines 1 to 46 were shown, and
the log has all but line 24. With space, ten `k` and `q`, it lacks lines 37 to 46. This is what
`less` sends for space, `b` and `q`, on three rows:

    {"version": 2, "width": 20, "height": 3}
    [1, "o", "\u001b[?1049hone\r\ntwo\r\n:"]
    [2, "o", "\r\u001b[Kthree\r\nfour\r\n:"]
    [3, "o", "\r\u001b[K\u001b[H\u001bMtwo\r\n\u001b[H\u001bMone\r\n\u001b[3;1H\r\u001b[K:"]
    [4, "o", "\r\u001b[K\u001b[?1049l"]

- **Right:** the log has `three`. It was on the screen from 2 to 3, as `find` says, and to the
  reader it scrolled off the bottom just as `four` did. Rule 9 promises such lines, and the log is
  meant for change reports. The letter of the rules leaves it out, since the prompt erases it on the
  bottom row, but it's neither corrected typing nor a `--More--`.
- **Seen:** `log --plain` prints `one`, `two`, `four`, `one`, `two`.

A wrapped line loses its end instead, and passes for a whole one. After one `k` here, the log has
`deny ip host`, and `10.0.0.1` is nowhere in it:

    {"version": 2, "width": 12, "height": 3}
    [1, "o", "a\r\ndeny ip host 10.0.0.1\r\n:"]
    [2, "o", "\r\u001b[K\u001b[H\u001bMa\r\n\u001b[3;1H\r\u001b[K:"]

### Bug 2: after paging back, the log has a line that was never on the screen
In `less -X`, which `git log` uses, page back from a screen that begins with the second row of a
wrapped line. Then quit, and type a command:

    {"version": 2, "width": 12, "height": 3}
    [1, "o", "deny ip host 10.0.0.1\r\nend\r\n:"]
    [2, "o", "\r\u001b[K\u001b[H\u001bMdeny ip host\u001b[H\u001bMacl 1\r\n\u001b[3;1H\r\u001b[K:"]
    [3, "o", "\r\u001b[Kr1#reload"]

- **Right:** `r1#reload` is a line of its own, as `show` prints it. A line is a row with the rows
  that it wraps on to, as `find` sees them, and `find` has no `hostr1`. The owner's exception was
  for a line that's joined to the top row, and this is the bottom one.
- **Seen:** the log ends with `0:00:03.000 deny ip hostr1#reload`, and with `--to 2` it ends with
  `deny ip host:`. A real `less -X` under bash did the same.

### For the owner to decide
These follow the notes, but could hurt a user. Each was tried.
- **Should `find` and `log` join a long line that `less` draws a row at a time?** It does so when it
  pages back, and when a page ends in mid-line. `show` then prints `... core s` above
  `witch in rack 15`, but `find 'core switch in rack 15'` exits with 1, and the log has two lines.
- **Should an excerpt keep window titles?** After `ESC ] 0 ; mysql -phunter2 BEL` within its span,
  the file holds the password, but `show`, `find` and `log` don't reveal it. README.md's Controls
  section says to use `show` and `find` to see what you're passing on.
- **Should a recording in an older format warn as it's read?** Bug 1's first session in format 2
  shows `oneee` and `four` at 3, where the console had `one` and `two`, and says nothing.
- **Should a wide character take two cells?** In bash, typing `echo 東京`, deleting both characters
  and typing `osaka` is shown as `echosaka`, with no warning.
- **Should `-o` replace a file that isn't of the kind that it writes?** `cut x.rec 1 2 -o x.cast`
  and `cat x.cast | conrec import - -o x.cast` both replace the cast, which is needed to import
  again.
- **Should `reindex -o` look past a damaged block?** With the index lost too, it leaves out the good
  blocks that follow, and says that "the rest is lost".
- **Does `find` have to be quick when a huge screen scrolls back?** At 1,000 by 1,000, with 10,000
  rows and the phrase in one of each 1,000, it took 20 s, against 0.2 s scrolling forward. At 200 by
  60, 100,000 rows took 3 s. Neither seemed a real user's input.

These are as documented, and the owner has already accepted them:
- An excerpt can hold a password that its log leaves out, or that's on a main screen which only
  comes back in passing.
- `ESC [ 8 m` and `ESC [ ? 2 J` leave text showing, with no warning.
- bash's Ctrl-E ends a `find` span early.
- `reindex` doesn't notice a last block that was removed whole.

### What else was tried, with no bug found
- 48 real sessions of `less` and bash, under four terminal types, ended on the same screen as tmux.
- On 1,200 random sessions, a jump, a replay and an excerpt agreed, and so did their logs. Format 2
  files, and sessions without `ESC M`, answered as in the build before the ticket.
- Odd times, phrases and casts: time zones, microseconds, a BOM, CRLF, bad UTF-8, a cast that's cut
  short or doubled, and one event of 80 MB.
- A recording with each byte changed, cut at each length, doubled, or replaced while being read.
- Outputs that are links, pipes or devices, closed streams, a file size limit, two imports to one
  file, SIGTERM, `nohup`, and a reader and a writer that each paused for two minutes.

## 2027-01-08, a second review, at 63530ce
Two more bugs, both smaller than those above, which are still open. In both, every command exits
with 0 and warns of nothing.

### Bug 3: narrowing the window in mid-line makes up a command that was never typed
A command is half typed when the window is narrowed past the cursor, and is then finished. Nothing
redraws it, since a router on a serial line isn't told of the resize:

    {"version": 2, "width": 20, "height": 3}
    [1, "o", "r1#ping 10.20.30.4"]
    [2, "r", "13x3"]
    [3, "o", "0\r\nr1#"]

- **Right:** neither `log` nor `find` has `ping 10.200`. The command was `ping 10.20.30.40`, as tmux
  shows. NOTES.md lets a resize drop `.30.4`, but the text on either side of it was never adjacent,
  and a row that loses its end otherwise stops running on to the next.
- **Seen:** the log has `r1#ping 10.20.30.4` at 1, and then `r1#ping 10.200` at 3, which reads as
  the command that was run. `find 'ping 10.200'` prints `0:00:03.000 until the end`.

### Bug 4: a title for screen or tmux is shown as text
`ESC k TITLE ESC \` is how a shell names its window inside those two:

    {"version": 2, "width": 30, "height": 3}
    [1, "o", "r1$ cat acl\r\n\u001bkcat\u001b\\deny ip any any\r\n"]
    [2, "o", "\u001bkroot@r1:~\u001b\\r1$ "]

- **Right:** the last two rows are `deny ip any any` and `r1$`, as in tmux. README.md says that
  titles are skipped, and NOTES.md that a title hides its text. Neither makes an exception.
- **Seen:** `show` and `log` print `catdeny ip any any` and `root@r1:~r1$`, and `find root@r1`
  reports a phrase that was never displayed.

### For the owner to decide
These follow the notes, but could hurt a user. Each was tried.
- **Should `ESC [ K` erase the last column while a wrap is pending?** `grep --color` sends it after
  each match. When `10.0.0.15` ended at column 80, `show` and `log` had `10.0.0.1`, with no warning.
  That fits the VT100's edge in NOTES.md, but tmux kept the `5`.
- **Should an import warn of a string that never ends?** After a stray `ESC X`, as line noise could
  make, a console that sends only plain text is hidden for the rest of the session, as it is in
  tmux. `show`, `find` and `log` have none of it, though an excerpt's file has it all.
- **Should the log keep a page that's erased a row at a time?** Of three pages read in `more -c`, it
  has only the last, and not the command. `more -p` and `less -c` keep all three.
- **Should the log join a wrapped command that's entered from its first row?** bash then moves down
  with a line feed, so the log has `... host 1` and `0.20.30.40 eq 22` as two lines. It happens
  after Ctrl-R or Ctrl-A. README.md's Limits mention this only for `find`.
- **Should more controls be warned of?** `ESC [ ? 3 l`, which xterm's `tput init` sends, clears the
  screen in tmux, and `ESC [ Z` and ``ESC [ ` `` move its cursor. They're skipped in silence, so
  erased text stays. Meanwhile `watch` gets the warning though its screens are right.
- **Does `find` have to be quick for a phrase that repeats one character?** On 20 MB of dashes, 79
  dashes and a `+` took 54 s, against 0.3 s for `show version`. The worst likely input that I found
  took 8 s: a whole padded row, in a table of a million routes.

### What else was tried, with no bug found
- 56 real sessions, including vim, top, watch, more, gdb, sqlite3 and curses, under four terminal
  types, compared with tmux after each step. Each difference was warned of, or is listed above.
- 600 commands edited at random in a real bash, across the right edge. The log had each as it was
  run, though 37 were split as above. Also `--More--` prompts in three routers' styles.
- 5,841 recordings with a byte changed and its checksum made right again. No command panicked or
  printed a control character.
- Outputs with an ACL or another group, a folder with a default ACL, and names of 255 bytes, with a
  newline or with bad UTF-8.
- Version 3 casts with comments, exit events and lone surrogates, a leap second, and giving the
  times of `find --clock` back to `show`.
- Three million events of one byte, 100,000 snapshots, 100,000 resizes, and 84 MB of redrawing.
