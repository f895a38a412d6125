// Runs the real main on a simulated machine. This file has the command line, the examples, and what
// the tests of each command share. Those are in commands/.
import server/scenarios { CommandResult, run_command, write_file }

// `with_tool` starts each test with this in the file "in".
pub const sky_comic = """
  page 100 100
  patch "sky" 0 0 100 100 #87ceeb
  lettering "대사" 10 10 30 20
  patch "tree" 60 0 40 100 #228b22
  """

// A blank page, for a test to add layers to.
pub const card = `page 8 4 patch "paper" 0 0 8 4 #ffffff`

pub const rooftop: [u8] = embed "../examples/rooftop.comic"

pub const english = embed "../examples/en/"

pub const mark_line = "// Made by comicflat flatten, which may replace this file."

pub const identical = "identical: every pixel, with 4 made-up 4x4 images for each lettering\n"

pub fn with_tool(scene: fn()) {
  scenarios.run(main, autostart: false, files: [("in", sky_comic)], scene)
}

pub fn printed(lines: [Str]) -> CommandResult { CommandResult { stdout: "{lines.join("\n")}\n" } }

pub fn refusal(message: Str) -> CommandResult {
  CommandResult { exit_code: 2, stderr: "comicflat: {message}\n" }
}

// What `flatten` prints, for these counts of layers.
pub fn report(before: Int, after: Int, letterings: Int = 1) -> CommandResult {
  unit = "layers, with {letterings} for lettering"
  CommandResult { stdout: "before: {before} {unit}\nafter: {after} {unit}\n{identical}" }
}

test "a mistake in the command line exits with 2" with scenarios {
  with_tool(() => {
    outcome = run_command(each("", "flatten in", "compare in in in", "bake in out"))
    expect outcome.exit_code == 2 and outcome.stdout == ""
  })
}

const readme: [u8] = embed "../README.md"
const short_comic: [u8] = embed "../examples/short.comic"

// Expects README.md to have the text as an indented block, or as the end of one.
fn expect_in_readme(text: [u8]) {
  lines = text.utf8_lossy().lines().map(line => if line.is_empty() { "" } else { "    {line}" })
  expect readme.contains("\n{lines.join("\n")}\n\n")
}

test "the README's example runs as shown" with scenarios {
  with_tool(() => {
    io.make_folders("examples/en")
    io.make_folders("tmp")
    write_file("examples/short.comic", short_comic)
    for (name, bytes) in english { write_file("examples/en/{name}", bytes) }
    for command in [
      "flatten examples/short.comic tmp/short.flat",
      "render tmp/short.flat examples/en tmp/short-en",
    ] {
      outcome = run_command(command)
      expect outcome.exit_code == 0
      expect_in_readme("$ tmp/main {command}\n{outcome.stdout}")
    }

    expect_in_readme(short_comic)
    expect_in_readme(io.read("tmp/short.flat"))
  })
}

test "the rooftop example flattens, and so does its output" with scenarios {
  with_tool(() => {
    write_file("rooftop", rooftop)
    after = "after: 7 layers, with 3 for lettering\n{identical}"
    expect run_command("flatten rooftop flat")
      == CommandResult { stdout: "before: 20 layers, with 3 for lettering\n{after}" }
    expect run_command("flatten flat again")
      == CommandResult { stdout: "before: 7 layers, with 3 for lettering\n{after}" }
    expect run_command("compare rooftop again") == CommandResult { stdout: identical }
  })
}

test "the rooftop's translation renders, from either version of the episode" with scenarios {
  with_tool(() => {
    write_file("rooftop", rooftop)
    io.make_folders("en")
    for (name, bytes) in english { write_file("en/{name}", bytes) }
    expect run_command("flatten rooftop flat").exit_code == 0
    expect run_command("render {each("rooftop", "flat")} en out")
      == printed(["001.png 800x1280 9233f347", "002.png 800x120 d929b826"])
  })
}
