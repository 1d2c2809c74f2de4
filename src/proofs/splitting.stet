// It doesn't matter in what pieces the output arrives.
part of terminal

// Output that's split in two, at any character, leaves the same terminal as it does in one piece.
pub proof fn splitting_changes_nothing(state: Terminal, whole: Str, head: Str, tail: Str) {
  require whole.bytes == head.bytes + tail.bytes
  claim state.after(head.char_list()).after(tail.char_list()) == state.after(whole.char_list())

  carries_on(state, head.char_list(), tail.char_list())
}

proof fn carries_on(state: Terminal, head: [Char], tail: [Char]) {
  claim state.after(head).after(tail) == state.after(head + tail)

  if not tail.is_empty() { carries_on(state, head, tail[..tail.size - 1]) }
}
