// The cut command, and what an excerpt must not hold.
import server/scenarios { CommandResult, check_all_or_nothing, read_file_bytes, run_command }
import ../main { contents, failed, printed, with_tool }
import ./casts { cast_of, output_at, run_import, with_made }

test "an excerpt stands alone, even if it begins inside a control sequence" with scenarios {
  with_tool(() => {
    expect run_command("cut night 3 5.5 -o part") == CommandResult {}
    for at in ["3", "4", "2027-01-07T02:00:05Z", "5.5"] {
      expect run_command("show part {at}") == run_command("show night {at}")
    }

    expect run_command("show part 2.9")
      == failed(2, "the recording only covers 0:00:03.000 to 0:00:05.500")
    expect run_command("cut part 4 4 -o moment") == CommandResult {}
    expect run_command("show moment end") == run_command("show night 4")
  })
}

test "a bad cut is refused" with scenarios {
  with_tool(() => {
    expect run_command("cut night 5 4 -o part")
      == failed(2, "the excerpt would end before it starts")
    expect run_command("cut night 1 2 -o night")
      == failed(2, "the output would overwrite the input")
    expect read_file_bytes("part") is none
  })
}

test "a cut is all or nothing" with scenarios {
  with_tool(() => check_all_or_nothing("cut night 2 5 -o part", reads: ["info part"]))
}

test "a word that the shell deleted isn't in a later excerpt" with scenarios {
  cast = cast_of(30, 1, [
    output_at(1, "login hunter2 admin"),
    output_at(2, "\x08".repeat(13) + "\x1b[8P"),
  ])
  with_made(cast, () => {
    expect run_command("cut made 2 end -o part") == CommandResult {}
    expect run_command("show part start") == printed("login admin\n")
    expect not contents("part").contains("hunter2")
  })
}

// A pager is open from 0:02 to 0:04.
const pager_cast = cast_of(30, 1, [
  output_at(1, "login hunter2"),
  output_at(2, "\x1b[?1049h\renable secret s3cret"),
  output_at(3, "!"),
  output_at(4, "\x1b[?1049l"),
])

test "a closed pager's screen isn't in a later excerpt" with scenarios {
  with_made(pager_cast, () => {
    expect run_command("cut made 4 end -o part") == CommandResult {}
    expect run_command("show part start") == printed("login hunter2\n")
    expect not contents("part").contains("s3cret")
  })
}

test "an excerpt of a pager holds the screen behind it only if that comes back" with scenarios {
  with_made(pager_cast, () => {
    expect run_command("cut made 2 3.999999 -o part") == CommandResult {}
    expect not contents("part").contains("hunter2")
    expect run_command("cut made 2 4 -o part") == CommandResult {}
    expect run_command("show part end") == printed("login hunter2\n")
  })
}

// Sees that the excerpt from `from` to 5 has the same bytes whichever secret its session has, and
// whether it's cut from the original or from a wider excerpt.
fn check_secret_is_left_out(from: Int, events_with: fn(Str) -> List<Text>) {
  spacing = each(0, 9999)
  with_tool(() => {
    for number, secret in ["hunter2", "swordfish99"] {
      expect run_import(cast_of(20, 3, events_with(secret)), spacing) == CommandResult {}
      expect run_command("cut made {from} 5 -o part{number}") == CommandResult {}
      expect run_command("show part{number} 5") == run_command("show made 5")
      expect run_command("cut made 1 end -o wider") == CommandResult {}
      expect run_command("cut wider {from} 5 -o again") == CommandResult {}
      expect contents("again") == contents("part{number}")
    }

    expect contents("part0") == contents("part1")
  })
}

// The output around a secret, for each way that it can leave the screen or never reach it.
table Exit  | before: Str | after: Str {
  scrolled  | ""          | "\r\n\n\n"
  erased    | ""          | "\x1b[2J\x1b[H"
  blanked   | ""          | "\r            "
  deleted   | ""          | "\r\x1b[11P"
  pushed    | ""          | "\r\x1b[20@"
  narrowed  | "  "        | "\r\x1b[8;3;2t\x1b[8;3;20t"
  shortened | "\n"        | "\x1b[H\x1b[8;1;20t\x1b[8;3;20t"
  reset     | ""          | "\x1bc"
  dropped   | "\n\n"      | "\x1b[H\x1bM"
  wrapped   | "\x1b[11G"  | "\x1b[2H\x1b[K\x1b[H" + " ".repeat(20)
  paged     | "\x1b[?47h" | "\x1b[?47l"
  title     | "\x1b]0;"   | ""
}

test "an excerpt is the same, byte for byte, whatever was outside it" with scenarios {
  exit = each(Exit.all)
  from = each(2, 3)  // The secret leaves at exactly 2.
  check_secret_is_left_out(from, secret => [
    output_at(1, exit.before + secret),
    output_at(2, exit.after),
    output_at(4, "\x07r1#"),
    output_at(5.000001, secret),
  ])
}

// The output around a secret that's behind the alternate screen as an excerpt begins, and what
// then keeps it from coming back.
table Loss | before: Str | after: Str  | later: Str {
  hidden   | ""          | ""          | "more"
  reset    | ""          | ""          | "\x1bc\x1b[?47l"
  narrowed | "r1#"       | ""          | "\x1b[8;3;3t\x1b[8;3;20t\x1b[?47l"
  below    | "r1#\r\n"   | "\x1b[H"    | "\x1b[8;1;20t\x1b[8;3;20t\x1b[?47l"
  above    | ""          | "\r\n\nr1#" | "\x1b[8;2;20t\x1b[?47l\x1b[?47h"
}

test "an excerpt is the same, whatever never comes back from the main screen" with scenarios {
  loss = each(Loss.all)
  check_secret_is_left_out(2, secret => [
    output_at(1, loss.before + secret + loss.after),
    output_at(2, "\x1b[?47h\x1b[H"),
    output_at(3, "pager"),
    output_at(4, loss.later),
    output_at(5, "!"),
    output_at(5.000001, "\x1b[?47l"),
  ])
}
