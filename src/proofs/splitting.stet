// It doesn't matter in what pieces the output arrives.
part of terminal

// Output that's split in two, at any character, leaves the same terminal as it does in one piece.
pub proof fn splitting_changes_nothing(state: Terminal, whole: Str, head: Str, tail: Str) {
  require whole.bytes == head.bytes + tail.bytes
  claim state.after(head.char_list()).after(tail.char_list()) == state.after(whole.char_list())

  feeding_resumes(state, head.char_list(), tail.char_list())
}

pub proof fn feeding_resumes(state: Terminal, head: [Char], tail: [Char]) {
  claim state.after(head).after(tail) == state.after(head + tail)

  if not tail.is_empty() { feeding_resumes(state, head, tail[..tail.size - 1]) }
}
