# conrec

Stores a router's console session as a binary recording, with periodic snapshots of the screen and
an index. It prints the screen at any moment, finds when a phrase was visible, and cuts excerpts
that are safe to pass on.

Build it with `stet release -o out/conrec`, and put out/ on your PATH. The input is an asciicast
(version 2 or 3), such as `asciinema rec` writes.

    $ conrec import examples/night.cast -o night.rec
    $ conrec find night.rec 'changed state to down'
    0:13:05.200 until 0:15:00.000
    $ conrec show night.rec 13:05.2
    Gi0/2  connected
    Gi0/3  connected
    core-1#
    %LINK-3-UPDOWN: Gi0/2, changed state to down
    core-1#
    $ conrec cut night.rec 13:00 14:00 -o outage.rec
    $ conrec info outage.rec
    start: 0:13:00.000 (2027-01-07T02:13:00.000Z)
    end: 0:14:00.000 (2027-01-07T02:14:00.000Z)
    snapshots: 1

| Command | What it does |
|-|-|
| `import CAST -o FILE` | Makes a recording. `-` reads standard input, and `--snapshot-every BYTES` sets how much output comes between snapshots. |
| `info FILE` | Prints the times that it covers. |
| `show FILE TIME` | Prints the screen. `--replay` plays it from the start instead of jumping. |
| `find FILE PHRASE` | Prints each span in which the phrase was on the screen. `--clock` prints dates and times. Put `--` before a phrase such as `--More--`. |
| `cut FILE FROM TO -o FILE` | Saves an excerpt, which is a recording of its own and keeps the session's times. |
| `reindex FILE` | Rebuilds a missing index in place. If more than the index is lost, `-o FILE` saves everything before the damage. |

A time is `start`, `end`, `[[H:]M:]S[.F]` since the session began, or a date and time such as
`2027-01-07T02:13:05Z`.

The exit code is 1 if `find` found nothing, 2 for a bad argument, input or file operation, 3 for a
damaged recording, and 4 if `reindex -o` saved only part of one.

## Controls
| Kind | Understood |
|-|-|
| Cursor | BS, HT, LF, VT, FF, CR, `ESC 7`, `ESC 8`, and `ESC [` with `A B C D E F G H d f s u` |
| Erase | `ESC c`, and `ESC [` with `J K X` |
| Resize | `ESC [ 8 ; ROWS ; COLUMNS t`, and asciicast's `"r"` event |

Other sequences are skipped. That suits colors and titles, but a full-screen program that uses
scroll regions or the alternate screen won't be shown as it looked, and its text can stay on the
recorded screen after it exits. `show` an excerpt's start to see what you're passing on.

The file's layout is described at the top of src/recordings.stet.

## What's proved
- Each block that an import makes gives, at every time that it covers, the same screen, cursor and
  half-read control sequence as replaying the session from its start. A block decodes to what was
  encoded, and a jump never uses a block that doesn't cover its time.
- A block that's cut for an excerpt gives the same screen as the original block at every time that
  it covers. It keeps no output from outside the excerpt, and its snapshot is brought forward to the
  excerpt's start.
- A screen stores no text beyond its edges, and two rows that look alike store the same characters.
- A printed screen has no ASCII control character but the newline.

## What's only tested
- What each control does, and that `find` reports exactly the right times. Both are compared with a
  separate plain model, on generated sessions that are split at any character.
- Reading asciicasts and times, writing blocks to the file, and choosing the blocks for an excerpt.
  One test checks that sessions which differ only outside an excerpt give the same bytes.
- Damage and `reindex`, with each byte of a sample changed and the sample cut at each length.
  Checksums are checked on every read.
- Kills, power cuts, failing disks and two commands at once, in simulation.
- Sessions of 500,000 lines, and a screen of 1,000 by 1,000.
