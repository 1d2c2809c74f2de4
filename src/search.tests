import ./sessions { Session, Visit }

fn find_in(initial: Terminal, events: [Event], text: Str) -> List<Sighting> {
  var search = Search(Phrase.parse(text) else panic("the phrase is valid"), initial, 0)
  for event in events { search.add(event) }
  search.finish()
}

// The pieces arrive at times 0, 1 and so on, on a screen of 10 by 2.
fn find(text: Str, pieces: [Str]) -> List<Sighting> {
  events = List.filled_by(pieces.size, time => Event { time, change: :output(pieces[time]) })
  find_in(Terminal(10, 2), events, text)
}

test "a phrase is found however it arrived" {
  expect find("is down", ["is d", "o", "wn", "\n\n"]) == [:shown(2, 3)]
  expect find("is down", ["is \x1b[3", "1mdown"]) == [:shown(1, none)]
  expect find("is down", ["is dwo", "\x08\x08own"]) == [:shown(1, none)]
  expect find("is down", ["\x1b[4Gdown", "\ris"]) == [:shown(1, none)]
  expect find("a  b", ["axxb", "\x1b[2G\x1b[2X"]) == [:shown(1, none)]
}

test "a phrase can run over the right edge, but not over a line break" {
  expect find("is down", ["Gi0/1 is down"]) == [:shown(0, none)]
  expect find("is down", ["Gi0/1 is d\r\nown"]) == []
  expect find("is  up", ["Gi0/1/2 isxxup", "\r\x1b[2X"]) == [:shown(1, none)]
  expect find("  sup", ["Gi0/1/2 isup", "\x1b[H\x1b[8C\x1b[X"]) == [:shown(1, none)]
}

test "a wrap ends with the text that set it, or at a line break" {
  wrapped = "Gi0/1 is down"
  later = each(
    "\r\x1b[2K\x1b[H\r\nXYZ",  // The second row is erased, and a new line goes there.
    "\x1b[H\r\nXYZ",
    "\r   \x1b[H\r\nXYZ",
    "\r\x1b[KXYZ",
    "\r\x1b[JXYZ",
    "\r\x1b[3XXYZ",
    "\x1b[1K\rXYZ",
    "\x1b[H          \x1b[10Gd\x1b[2HXYZ",  // The first row is blanked, and used again.
  )
  expect find("dXY", [wrapped, later]) == []
}

test "a wrap outlasts a correction on either side of the edge" {
  expect find("is down", ["Gi0/1 is dx", "\x08 \x08own"]) == [:shown(1, none)]
  expect find("is down", ["Gi0/1 is d \r", "own"]) == [:shown(1, none)]
  expect find("is down", ["Gi0/1 is d \r", each("\x1b[K", "\x1b[2K", "\x1b[J", "\x1b[X"), "own"])
    == [:shown(2, none)]
  expect find("is down", ["Gi0/1 is town", "\x1b[1;10Hd"]) == [:shown(1, none)]
}

test "erasing ahead from the edge ends a wrap only if it takes the lower row's text" {
  retyped = "\x1b[1;10Hd"
  expect find("is down", ["Gi0/1 is down", "{retyped}\x1b[K"]) == [:shown(0, none)]
  expect find("dXY", ["Gi0/1 is down", "{retyped}\x1b[J\x1b[2HXY"]) == []
  expect find("dXY", ["Gi0/1 is d ", "{retyped}\x1b[J\x1b[2HXY"]) == [:shown(1, none)]
}

test "a deletion or an insertion can bring a phrase into view, even over the edge" {
  expect find("is up", ["is not up", "\x1b[4G\x1b[4P"]) == [:shown(1, none)]
  expect find("is down", ["Gi0/1 isdxown", "\x1b[1;9H\x1b[@"]) == [:shown(1, none)]
  expect find("is down", ["Gi0/1 is dxown", "\r\x1b[P"]) == [:shown(1, none)]
}

test "a deletion or an insertion ends wraps only if the row loses all its text" {
  shift = each("\x1b[10P", "\x1b[10@")
  expect find("d XY", ["Gi0/1 is d own", "\x1b[2G{shift}XY"]) == []
  expect find(" own", ["Gi0/1 is down", "\x1b[H{shift}"]) == []
  expect find(" own", ["Gi0/1 is down", "\x1b[1;2H{shift}"]) == [:shown(1, none)]
  expect find("is down", ["Gi0/1 is d \r", "{shift}own"]) == [:shown(1, none)]
}

test "only the screen that's showing is searched, and the main one keeps its wraps" {
  expect find("is down", ["Gi0/1 is down", "\x1b[?47h", "\x1b[?4", "7l"])
    == [:shown(0, 1), :shown(3, none)]
  expect find("up", ["up", "\x1b[?47h", "\x1b[?47l\x1b[?47h"]) == [:shown(0, 1), :in_passing(2)]
}

test "a phrase that moves down stays in one span, until any of it drops off" {
  expect find("up", ["up", "\x1bM", "\n\n", "\x1b[H\x1bM", "\x1bM"]) == [:shown(0, 4)]
  expect find("is down", ["Gi0/1 is down", "\x1bM", "\x1bM", "\n\nown"]) == [:shown(0, 2)]
  expect find(" up", ["up", "\x1bM"]) == []
}

test "output that was never displayed isn't found" {
  expect find("down", ["\x1b]0;down\x07", "do\rwn"]) == []
}

test "each separate stay is reported" {
  expect find("up", ["up", "\r\x1b[Kup", "\r\x1b[K", "up\n\n", "up"])
    == [:shown(0, 2), :in_passing(3), :shown(4, none)]
}

test "a phrase has to be something that could be seen" {
  expect Phrase.parse(each("", "  ", "a\nb", "a\tb")) is none
}

// Asks the model after every character whether the phrase is anywhere on its screen.
fn expected_sightings(session: Session, text: Str) -> List<Sighting> {
  var shown = List.filled(session.end() + 1, false), glimpsed = Set<Int>()
  session.watch((time, expected) => {
    shown[time..].fill(expected.shows(text))
    if shown[time] { glimpsed.add(time) }
  })

  var sightings = List<Sighting>()
  for time in 0..shown.size {
    if time > 0 and shown[time - 1] { continue }
    if shown[time] {
      sightings.push(:shown(time, shown[time..].find(false).map(stay => time + stay)))
    } else if glimpsed.has(time) {
      sightings.push(:in_passing(time))
    }
  }

  sightings
}

test "a search finds exactly what the model does" (drawn: Session, visit: Visit) {
  session = each(drawn, visit.session(), drawn.crowded().paged(), drawn.crowded().narrowed())
  for text in ["a", "ab", "ba", " a", "b ", "a b", "b  a", "aé", "bab a"] {
    expect find_in(session.initial(), session.events(), text) == expected_sightings(session, text)
  }
}
