// When the main screen comes back in a replay, and that it's all that has to be kept of it.
part of blocks

// A replay that's given only what comes back of the main screen differs in nothing else, and from
// then on in nothing.
pub proof fn replaying_settled(initial: Terminal, main: Screen, events: [Event], time: Int) {
  require (first_main_screen(initial, events, time) else main) == main
  claim first_main_screen(initial.settled(main), events, time)
    == first_main_screen(initial, events, time)
  claim replayed(initial.settled(main), events, time)
    == if first_main_screen(initial, events, time) is none {
      replayed(initial, events, time).settled(main)
    } else {
      replayed(initial, events, time)
    }

  if events.last() is some(last) {
    earlier = events[..events.size - 1]
    replaying_settled(initial, main, earlier, time)
    state = replayed(initial, earlier, time)
    if first_main_screen(initial, earlier, time) is none and last.time <= time {
      match last.change {
        :output(text) => terminal.writing_settled(state, main, text.char_list())
        :resize(columns, rows) => terminal.resizing_settled(state, main, columns, rows)
      }
    }
  }
}

// Looking for the main screen can stop at `from`, and carry on with the later events.
pub proof fn first_main_screen_resumes(initial: Terminal, events: [Event], from: Int, to: Int) {
  require from <= to, is_in_order(events)
  claim first_main_screen(initial, events, to)
    == (first_main_screen(initial, events, from)
      else first_main_screen(replayed(initial, events, from), between(events, from, to), to))

  if not events.is_empty() {
    earlier = events[..events.size - 1]
    first_main_screen_resumes(initial, earlier, from, to)
    a_replay_resumes(initial, earlier, from, to, to)
  }
}
