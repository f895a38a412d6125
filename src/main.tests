// These tests run the real main on a simulated machine.
import server/scenarios { CommandResult, run_command, write_file }

const episode = """
  page 100 100
  patch "sky" 0 0 100 100 #87ceeb
  lettering "대사" 10 10 30 20
  patch "tree" 60 0 40 100 #228b22
  """

const identical = "identical: every pixel, with 4 made-up 4x4 images for each lettering\n"

fn with_tool(scene: fn()) {
  scenarios.run(main, autostart: false, files: [("in", episode)], scene)
}

fn refusal(message: Str) -> CommandResult {
  CommandResult { exit_code: 2, stderr: "comicflat: {message}\n" }
}

test "compare says whether two versions match, and where they don't" with scenarios {
  with_tool(() => {
    expect run_command("compare in in") == CommandResult { stdout: identical }
    write_file("other", "{episode} patch 99 98 1 1 #000000")
    expect run_command("compare in other") == CommandResult {
      exit_code: 1,
      stdout: "different: pixel 99 98 with blank lettering is #228b22 against #000000\n",
    }

    write_file("other", "page 1 1")
    expect run_command("compare in other")
      == CommandResult { exit_code: 1, stdout: "different: the pages aren't the same size\n" }
  })
}

test "a file that can't be read is refused" with scenarios {
  with_tool(() => {
    expect run_command("compare in missing") == refusal("missing: no such file or folder")
    write_file("bad", "page 9 9\npatch 0 0 0 1 #000000")
    expect run_command("compare bad in")
      == refusal("bad:2:11: a width or a height has to be at least 1")
  })
}
