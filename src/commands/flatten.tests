// What `flatten` saves and prints. flatten_out.tests has which files it may replace.
import server/scenarios { CommandResult, read_file, run_command, write_file }
import ../main { card, identical, mark_line, printed, refusal, report, with_tool }

fn flattening(source: Str) -> CommandResult {
  write_file("ep.comic", source)
  run_command("flatten ep.comic ep.flat")
}

test "flatten writes the plates and the steps, and compares both versions" with scenarios {
  with_tool(() => {
    expect run_command("flatten in out") == CommandResult {
      stdout: "before: 3 layers, with 1 for lettering\nafter: 2 layers, with 1 for lettering\n{identical}",
    }

    expect read_file("out") == """
      {mark_line}
      page 100 100

      // from sky, tree
      plate "plate-1" \{
        tile 0 0 60 100 #87ceeb
        tile 60 0 40 100 #228b22
      }

      draw "plate-1"
      lettering "대사" 10 10 30 20

      """
    expect run_command("compare in out") == CommandResult { stdout: identical }
  })
}

test "lettering that never shows is still saved" with scenarios {
  with_tool(() => {
    source = """
      page 9 9

      lettering "off the page" 9000000000 0 2 2
      lettering "faded out" 0 0 2 2 opacity 0
      lettering "hidden" 0 0 2 2

      """
    write_file("unseen", "{source}patch 0 0 9 9 #ffffff")
    expect run_command("flatten unseen out").exit_code == 0
    expect read_file("out") == """
      {mark_line}
      page 9 9

      plate "plate-1" \{
        tile 0 0 9 9 #ffffff
      }

      lettering "off the page" 9000000000 0 2 2
      lettering "faded out" 0 0 2 2 opacity 0
      lettering "hidden" 0 0 2 2
      draw "plate-1"

      """
  })
}

test "a lettering's name can't be used with two areas" with scenarios {
  with_tool(() => {
    expect flattening("""
      page 8 4
      lettering "bang" 0 0 4 4
      lettering "bang" 1 1 4 4 opacity 1/2
      """)
      == refusal("ep.comic:3:11: this lettering was already declared with another area")
  })
}

// Merging and burying

const paper = `page 12 6 patch "paper" 0 0 12 6 #fffdf7`
const thud = `lettering "쿵" 0 0 6 4`
const bang = `lettering "쾅" 6 0 6 4`
const old_arm = `patch "old arm" 4 1 4 2 #d9534f`
const new_arm = `patch "new arm" 4 1 4 2 #3366cc`

test "shading sinks past lettering that multiplies, but a wall stays over a sign" with scenarios {
  with_tool(() => {
    expect flattening("""
      {paper}
      lettering "간판" 0 0 4 2
      patch "wall" 0 0 4 2 #7a8499
      lettering "쿵" 6 0 6 4 multiply
      patch "dusk" 6 0 6 6 #ffd9b3 multiply
      """)
      == report(5, 4, 2)
  })
}

test "a buried plate isn't drawn or written, and leaves no gap in the numbers" with scenarios {
  with_tool(() => {
    expect flattening("{paper} {thud} {old_arm} {bang} {new_arm}") == report(5, 4, 2)
    expect read_file("ep.flat") == """
      {mark_line}
      page 12 6

      // from paper
      plate "plate-1" \{
        tile 0 0 12 6 #fffdf7
      }

      // from new arm
      plate "plate-2" \{
        tile 4 1 4 2 #3366cc
      }

      draw "plate-1"
      {thud}
      {bang}
      draw "plate-2"

      """
    expect run_command("flatten ep.flat again.flat") == report(4, 4, 2)
  })
}

test "several tiles and draws bury a shadow together" with scenarios {
  with_tool(() => {
    expect flattening("""
      {paper} {thud}
      patch "old shadow" 4 1 10 2 #8080c0 multiply opacity 40%
      {bang}
      patch "sleeve" 4 1 2 2 #3366cc
      patch "cuff" 6 1 2 2 #ffffff
      lettering "휙" 7 2 2 4
      patch "glove" 8 1 4 2 #333333
      """)
      == report(8, 6, 3)
  })
}

test "a step that shows at one pixel, or only faintly, is kept" with scenarios {
  with_tool(() => {
    below = "{paper} {thud} {old_arm}"
    sleeve = `patch "new arm" 4 1 4 1 #3366cc patch "new hand" 4 2 3 1 #f5cba7`
    expect flattening("{below} {bang} {sleeve}") == report(6, 5, 2)
    expect flattening("{below} {bang} {new_arm}fe") == report(5, 5, 2)
    expect flattening("{below} {bang} {new_arm} multiply") == report(5, 5, 2)
    expect flattening("{below} group \"flashback\" opacity 80% \{ {bang} {new_arm} }")
      == report(6, 6, 2)
  })
}

test "a step is buried among its own group's steps" with scenarios {
  with_tool(() => {
    expect flattening("""
      {paper}
      group "flashback" opacity 80% \{
        patch "old door" 0 0 6 4 #7a8499
        lettering "똑똑" 4 2 4 3
        patch "new door" 0 0 6 5 #4a5590
      }
      """)
      == report(5, 4)
  })
}

// Textures

test "a small screentone and a small haze each become a plate" with scenarios {
  with_tool(() => {
    dots = List.filled_by(8, at => "patch {at % 4 * 2} {at / 4 * 2} 1 1 #000000").join(" ")
    haze = List.filled_by(4, at => "patch \"haze\" {at} 0 {8 - 2 * at} 4 #ffffff01").join(" ")
    expect flattening("{card} group \"tone\" multiply \{ {dots} } lettering \"쿵\" 1 1 6 2 {haze}")
      == report(15, 3)
  })
}

// With `count` lines each way, one plate would have 3 * count^2 tiles.
fn crosshatch(count: Int) -> Text {
  down = List.filled_by(count, at => "patch {2 * at + 1} 0 1 {2 * count} #00000020\n")
  across = List.filled_by(count, at => "patch 0 {2 * at + 1} {2 * count} 1 #00000020\n")
  "page 120 120\n" + (down + across).join("")
}

test "a crosshatch of 9,747 tiles is one plate" with scenarios {
  with_tool(() => {
    unit = "with 0 for lettering"
    expect flattening(crosshatch(57))
      == CommandResult { stdout: "before: 114 layers, {unit}\nafter: 1 layer, {unit}\n{identical}" }
  })
}

test "a crosshatch of 10,092 tiles is two plates, which render" with scenarios {
  with_tool(() => {
    expect flattening(crosshatch(58)) == report(116, 2, 0)
    expect run_command("render ep.flat . out --slice 100")
      == printed(["001.png 120x100 ce05c359", "002.png 120x20 1867dc29"])
  })
}
