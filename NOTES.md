# Notes

## Open questions about the spec
- **Which input?** The spec names no format. The command reads asciicast v2 and v3, which asciinema
  writes.
- **Was a phrase visible if it came and went within one timestamp?** A long listing can arrive in one
  piece. `find` reports such a phrase as seen "in passing", since it's in the file, though there's
  no time at which `show` prints it.
- **Does "any time" include times outside the recording?** They're refused. The last screen of an
  excerpt says nothing about what the console showed later.
- **How large can a screen be?** The spec gives no limit, but a few bytes of input could otherwise
  ask for gigabytes. It's 1,000 columns by 1,000 rows.

## Rules that must always hold
1. Jumping to a moment shows exactly the screen that replaying from the start does, even if the
   snapshot falls inside a control sequence.
2. An excerpt contains nothing that had left the screen before it began, and nothing from after its
   end.
3. An excerpt shows the same screen as the original at every moment that it covers.
4. A search finds every time that a phrase was on the screen, however it was split as it arrived,
   and no other time.
5. A damaged recording is reported, and never shown as a wrong screen.
6. Rebuilding an index never loses or changes what was recorded, and a command that fails leaves no
   half-written recording.
7. Printing a screen never sends the router's control characters to my own terminal.
