// What `compare` prints, and which difference comes first.
import server/scenarios { CommandResult, run_command, write_file }
import ../main { card, identical, refusal, rooftop, sky_comic, with_tool }

fn comparing(first: Str, second: Str) -> CommandResult {
  write_file("a.comic", first)
  write_file("b.comic", second)
  run_command("compare a.comic b.comic")
}

fn different(how: Str) -> CommandResult {
  CommandResult { exit_code: 1, stdout: "different: {how}\n" }
}

test "compare says whether two versions match, and where they don't" with scenarios {
  with_tool(() => {
    expect run_command("compare in in") == CommandResult { stdout: identical }
    write_file("other", "{sky_comic} patch 99 98 1 1 #000000")
    expect run_command("compare in other") == CommandResult {
      exit_code: 1,
      stdout: "different: pixel 99 98 with blank lettering is #228b22 against #000000\n",
    }

    write_file("other", "page 1 1")
    expect run_command("compare in other")
      == CommandResult { exit_code: 1, stdout: "different: the pages aren't the same size\n" }
  })
}

test "a color that hex can't spell is reported in fractions" with scenarios {
  with_tool(() => {
    expect comparing(
      "page 2 1\npatch 0 0 2 1 #555555\npatch 1 0 1 1 #555555 multiply\n",
      "page 2 1\npatch 0 0 1 1 #555555\npatch 1 0 1 1 #1c1c1c\n",
    ) == different("pixel 1 0 with blank lettering is rgba(1/9 1/9 1/9 1) against #1c1c1c")
  })
}

test "a flattened file is out of date once a lettering has moved" with scenarios {
  with_tool(() => {
    write_file("rooftop", rooftop)
    write_file("moved", rooftop.replace(`"쿵" 0 1000 500`, `"쿵" 30 1000 470`))
    expect run_command("flatten rooftop flat").exit_code == 0
    expect run_command("compare {each("rooftop", "flat")} moved")
      == different(`lettering "쿵" is at 0 1000 500 260 against 30 1000 470 260`)
  })
}

test "a move is found off the page, behind a mask, and where it never shows" with scenarios {
  with_tool(() => {
    expect comparing("{card} lettering \"쿵\" -10 1 30 2", "{card} lettering \"쿵\" -2 1 30 2")
      == different(`lettering "쿵" is at -10 1 30 2 against -2 1 30 2`)

    panel = "{card} group \"panel\" mask \{ patch 2 0 4 4 #000000 }"
    expect comparing(
      panel + ` { lettering "쿵" 0 0 5 2 multiply lettering "쾅" 3 2 5 2 }`,
      panel + ` { lettering "쿵" 1 0 4 2 multiply lettering "쾅" 3 2 4 2 }`,
    ) == different(`lettering "쾅" is at 3 2 5 2 against 3 2 4 2`)

    expect comparing(
      card + ` patch 0 0 8 4 #ff0000 opacity 0 mask { lettering "간판" 0 0 2 2 }`,
      card + ` lettering "간판" 100 100 2 2`,
    ) == different(`lettering "간판" is at 0 0 2 2 against 100 100 2 2`)
  })
}

test "the page and its pixels come before a move, and a name in one file isn't one" with scenarios {
  with_tool(() => {
    sign = `lettering "간판" 100 100 2 2`
    moved = `lettering "간판" 200 100 2 2`
    expect comparing("{card} {sign}", "page 8 5 {moved}")
      == different("the pages aren't the same size")
    expect comparing("{card} {sign}", "{card.replace("#ffffff", "#000000")} {moved}")
      == different("pixel 0 0 with blank lettering is #ffffff against #000000")

    both = card + ` lettering "쿵" -10 1 30 2`
    expect comparing("{both} {sign}", both + ` lettering "낙서" 200 100 2 2`)
      == CommandResult { stdout: identical }
  })
}

test "the page's size comes before a move that shows" with scenarios {
  with_tool(() => {
    expect comparing("page 8 4\nlettering \"쿵\" 0 0 4 4\n", "page 8 5\nlettering \"쿵\" 0 1 4 4\n")
      == different("the pages aren't the same size")
  })
}

test "a file that can't be read is refused" with scenarios {
  with_tool(() => {
    expect run_command("compare in missing") == refusal("missing: no such file or folder")
    write_file("bad", "page 9 9\npatch 0 0 0 1 #000000")
    expect run_command("compare bad in")
      == refusal("bad:2:11: a width or a height has to be at least 1")
  })
}
