// These tests run the real main on a simulated machine.
import server/scenarios { CommandResult, check_all_or_nothing, read_file, run_command, write_file }

const episode = """
  page 100 100
  patch "sky" 0 0 100 100 #87ceeb
  lettering "대사" 10 10 30 20
  patch "tree" 60 0 40 100 #228b22
  """

const identical = "identical: every pixel, with 4 made-up 4x4 images for each lettering\n"
const mark_line = "// Made by comicflat flatten, which may replace this file."

fn with_tool(scene: fn()) {
  scenarios.run(main, autostart: false, files: [("in", episode)], scene)
}

fn refusal(message: Str) -> CommandResult {
  CommandResult { exit_code: 2, stderr: "comicflat: {message}\n" }
}

test "compare says whether two versions match, and where they don't" with scenarios {
  with_tool(() => {
    expect run_command("compare in in") == CommandResult { stdout: identical }
    write_file("other", "{episode} patch 99 98 1 1 #000000")
    expect run_command("compare in other") == CommandResult {
      exit_code: 1,
      stdout: "different: pixel 99 98 with blank lettering is #228b22 against #000000\n",
    }

    write_file("other", "page 1 1")
    expect run_command("compare in other")
      == CommandResult { exit_code: 1, stdout: "different: the pages aren't the same size\n" }
  })
}

test "a file that can't be read is refused" with scenarios {
  with_tool(() => {
    expect run_command("compare in missing") == refusal("missing: no such file or folder")
    write_file("bad", "page 9 9\npatch 0 0 0 1 #000000")
    expect run_command("compare bad in")
      == refusal("bad:2:11: a width or a height has to be at least 1")
  })
}

test "flatten writes the plates and the steps, and compares both versions" with scenarios {
  with_tool(() => {
    expect run_command("flatten in out") == CommandResult {
      stdout: "before: 3 layers, with 1 for lettering\nafter: 2 layers, with 1 for lettering\n{identical}",
    }

    expect read_file("out") == """
      {mark_line}
      page 100 100

      // from sky, tree
      plate "plate-1" \{
        tile 0 0 60 100 #87ceeb
        tile 60 0 40 100 #228b22
      }

      draw "plate-1"
      lettering "대사" 10 10 30 20

      """
    expect run_command("compare in out") == CommandResult { stdout: identical }
  })
}

test "lettering that never shows is still saved" with scenarios {
  with_tool(() => {
    source = """
      page 9 9

      lettering "off the page" 9000000000 0 2 2
      lettering "faded out" 0 0 2 2 opacity 0
      lettering "hidden" 0 0 2 2

      """
    write_file("unseen", "{source}patch 0 0 9 9 #ffffff")
    expect run_command("flatten unseen out").exit_code == 0
    expect read_file("out") == """
      {mark_line}
      page 9 9

      plate "plate-1" \{
        tile 0 0 9 9 #ffffff
      }

      lettering "off the page" 9000000000 0 2 2
      lettering "faded out" 0 0 2 2 opacity 0
      lettering "hidden" 0 0 2 2
      draw "plate-1"

      """
  })
}

test "the episode is never overwritten, and a mistake in it leaves the output alone"
    with scenarios {
  with_tool(() => {
    expect run_command("flatten in ./in")
      == refusal("./in is the episode itself, so choose another name")
    write_file("bad", "page")
    expect run_command("flatten bad in") == refusal("bad:1:5: expected a whole number of pixels")
    expect read_file("in") == episode
  })
}

test "an existing output is replaced, and one that can't be saved gets no verdict" with scenarios {
  with_tool(() => {
    write_file("empty", "page 1 1")
    write_file("out", episode)
    expect run_command("flatten empty out").exit_code == 0
    expect read_file("out") == "{mark_line}\npage 1 1\n\n"
    expect run_command("flatten in missing/out") == refusal("missing/out: no such file or folder")
  })
}

test "a mistake in the command line exits with 2" with scenarios {
  with_tool(() => {
    outcome = run_command(each("", "flatten in", "compare in in in", "bake in out"))
    expect outcome.exit_code == 2 and outcome.stdout == ""
  })
}

test "whatever fails, the output is the old one or the new one" with scenarios {
  with_tool(() => {
    write_file("out", "page 1 1")
    check_all_or_nothing("flatten in out")
  })
}

const rooftop: [u8] = embed "../examples/rooftop.comic"

test "the README's example flattens, and so does its output" with scenarios {
  with_tool(() => {
    write_file("rooftop", rooftop)
    after = "after: 7 layers, with 3 for lettering\n{identical}"
    expect run_command("flatten rooftop flat")
      == CommandResult { stdout: "before: 20 layers, with 3 for lettering\n{after}" }
    expect run_command("flatten flat again")
      == CommandResult { stdout: "before: 7 layers, with 3 for lettering\n{after}" }
    expect run_command("compare rooftop again") == CommandResult { stdout: identical }
  })
}
