// These tests run the real main on a simulated machine.
import file_details
import server/scenarios {
  CommandResult, check_all_or_nothing, check_concurrent, read_file, read_file_bytes, run_command,
  write_file,
}
import unicode
import ./image { Image, Pixel }
import ./model

const episode = """
  page 100 100
  patch "sky" 0 0 100 100 #87ceeb
  lettering "대사" 10 10 30 20
  patch "tree" 60 0 40 100 #228b22
  """

const identical = "identical: every pixel, with 4 made-up 4x4 images for each lettering\n"
const mark_line = "// Made by comicflat flatten, which may replace this file."

fn with_tool(scene: fn()) {
  scenarios.run(main, autostart: false, files: [("in", episode)], scene)
}

fn refusal(message: Str) -> CommandResult {
  CommandResult { exit_code: 2, stderr: "comicflat: {message}\n" }
}

test "compare says whether two versions match, and where they don't" with scenarios {
  with_tool(() => {
    expect run_command("compare in in") == CommandResult { stdout: identical }
    write_file("other", "{episode} patch 99 98 1 1 #000000")
    expect run_command("compare in other") == CommandResult {
      exit_code: 1,
      stdout: "different: pixel 99 98 with blank lettering is #228b22 against #000000\n",
    }

    write_file("other", "page 1 1")
    expect run_command("compare in other")
      == CommandResult { exit_code: 1, stdout: "different: the pages aren't the same size\n" }
  })
}

test "a file that can't be read is refused" with scenarios {
  with_tool(() => {
    expect run_command("compare in missing") == refusal("missing: no such file or folder")
    write_file("bad", "page 9 9\npatch 0 0 0 1 #000000")
    expect run_command("compare bad in")
      == refusal("bad:2:11: a width or a height has to be at least 1")
  })
}

test "flatten writes the plates and the steps, and compares both versions" with scenarios {
  with_tool(() => {
    expect run_command("flatten in out") == CommandResult {
      stdout: "before: 3 layers, with 1 for lettering\nafter: 2 layers, with 1 for lettering\n{identical}",
    }

    expect read_file("out") == """
      {mark_line}
      page 100 100

      // from sky, tree
      plate "plate-1" \{
        tile 0 0 60 100 #87ceeb
        tile 60 0 40 100 #228b22
      }

      draw "plate-1"
      lettering "대사" 10 10 30 20

      """
    expect run_command("compare in out") == CommandResult { stdout: identical }
  })
}

test "lettering that never shows is still saved" with scenarios {
  with_tool(() => {
    source = """
      page 9 9

      lettering "off the page" 9000000000 0 2 2
      lettering "faded out" 0 0 2 2 opacity 0
      lettering "hidden" 0 0 2 2

      """
    write_file("unseen", "{source}patch 0 0 9 9 #ffffff")
    expect run_command("flatten unseen out").exit_code == 0
    expect read_file("out") == """
      {mark_line}
      page 9 9

      plate "plate-1" \{
        tile 0 0 9 9 #ffffff
      }

      lettering "off the page" 9000000000 0 2 2
      lettering "faded out" 0 0 2 2 opacity 0
      lettering "hidden" 0 0 2 2
      draw "plate-1"

      """
  })
}

test "the episode is never overwritten, and a mistake in it leaves the output alone"
    with scenarios {
  with_tool(() => {
    expect run_command("flatten in ./in")
      == refusal("./in is the episode itself, so choose another name")
    write_file("bad", "page")
    expect run_command("flatten bad in") == refusal("bad:1:5: expected a whole number of pixels")
    expect read_file("in") == episode
  })
}

test "an earlier output is replaced, and one that can't be saved gets no verdict" with scenarios {
  with_tool(() => {
    write_file("empty", "page 1 1")
    write_file("out", "{mark_line}\n{episode}")
    expect run_command("flatten empty out").exit_code == 0
    expect read_file("out") == "{mark_line}\npage 1 1\n\n"
    expect run_command("flatten in missing/out") == refusal("missing/out: no such file or folder")
  })
}

test "a mistake in the command line exits with 2" with scenarios {
  with_tool(() => {
    outcome = run_command(each("", "flatten in", "compare in in in", "bake in out"))
    expect outcome.exit_code == 2 and outcome.stdout == ""
  })
}

test "whatever fails, the output is the old one or the new one" with scenarios {
  with_tool(() => {
    write_file("out", "{mark_line}\npage 1 1")
    check_all_or_nothing("flatten in out")
  })
}

const rooftop: [u8] = embed "../examples/rooftop.comic"

test "the README's example flattens, and so does its output" with scenarios {
  with_tool(() => {
    write_file("rooftop", rooftop)
    after = "after: 7 layers, with 3 for lettering\n{identical}"
    expect run_command("flatten rooftop flat")
      == CommandResult { stdout: "before: 20 layers, with 3 for lettering\n{after}" }
    expect run_command("flatten flat again")
      == CommandResult { stdout: "before: 7 layers, with 3 for lettering\n{after}" }
    expect run_command("compare rooftop again") == CommandResult { stdout: identical }
  })
}

fn comparing(first: Str, second: Str) -> CommandResult {
  write_file("a.comic", first)
  write_file("b.comic", second)
  run_command("compare a.comic b.comic")
}

fn different(how: Str) -> CommandResult {
  CommandResult { exit_code: 1, stdout: "different: {how}\n" }
}

const card = `page 8 4 patch "paper" 0 0 8 4 #ffffff`

test "a flattened file is out of date once a lettering has moved" with scenarios {
  with_tool(() => {
    write_file("rooftop", rooftop)
    write_file("moved", rooftop.replace(`"쿵" 0 1000 500`, `"쿵" 30 1000 470`))
    expect run_command("flatten rooftop flat").exit_code == 0
    expect run_command("compare {each("rooftop", "flat")} moved")
      == different(`lettering "쿵" is at 0 1000 500 260 against 30 1000 470 260`)
  })
}

test "a move is found off the page, behind a mask, and where it never shows" with scenarios {
  with_tool(() => {
    expect comparing("{card} lettering \"쿵\" -10 1 30 2", "{card} lettering \"쿵\" -2 1 30 2")
      == different(`lettering "쿵" is at -10 1 30 2 against -2 1 30 2`)

    panel = "{card} group \"panel\" mask \{ patch 2 0 4 4 #000000 }"
    expect comparing(
      panel + ` { lettering "쿵" 0 0 5 2 multiply lettering "쾅" 3 2 5 2 }`,
      panel + ` { lettering "쿵" 1 0 4 2 multiply lettering "쾅" 3 2 4 2 }`,
    ) == different(`lettering "쾅" is at 3 2 5 2 against 3 2 4 2`)

    expect comparing(
      card + ` patch 0 0 8 4 #ff0000 opacity 0 mask { lettering "간판" 0 0 2 2 }`,
      card + ` lettering "간판" 100 100 2 2`,
    ) == different(`lettering "간판" is at 0 0 2 2 against 100 100 2 2`)
  })
}

test "the page and its pixels come before a move, and a name in one file isn't one" with scenarios {
  with_tool(() => {
    sign = `lettering "간판" 100 100 2 2`
    moved = `lettering "간판" 200 100 2 2`
    expect comparing("{card} {sign}", "page 8 5 {moved}")
      == different("the pages aren't the same size")
    expect comparing("{card} {sign}", "{card.replace("#ffffff", "#000000")} {moved}")
      == different("pixel 0 0 with blank lettering is #ffffff against #000000")

    both = card + ` lettering "쿵" -10 1 30 2`
    expect comparing("{both} {sign}", both + ` lettering "낙서" 200 100 2 2`)
      == CommandResult { stdout: identical }
  })
}

const balcony = """
  page 8 6
  patch "paper" 0 0 8 6 #ffffff
  patch "sky" 0 0 8 3 #9fd3f0
  patch "balloon" 1 1 4 3 #ffffff
  lettering "대사" 2 2 2 1
  patch "railing" 0 5 8 1 #333333

  """

// This is how a flattened file looked before there was a mark.
const unmarked_flat = """
  page 4 4

  // from paper
  plate "plate-1" \{
    tile 0 0 4 4 #ffffff
  }

  draw "plate-1"
  lettering "쿵" 1 1 2 2

  """

fn report(before: Int, after: Int, letterings: Int = 1) -> CommandResult {
  unit = "layers, with {letterings} for lettering"
  CommandResult { stdout: "before: {before} {unit}\nafter: {after} {unit}\n{identical}" }
}

const paper = `page 12 6 patch "paper" 0 0 12 6 #fffdf7`
const thud = `lettering "쿵" 0 0 6 4`
const bang = `lettering "쾅" 6 0 6 4`
const old_arm = `patch "old arm" 4 1 4 2 #d9534f`
const new_arm = `patch "new arm" 4 1 4 2 #3366cc`

fn flattening(source: Str) -> CommandResult {
  write_file("ep.comic", source)
  run_command("flatten ep.comic ep.flat")
}

test "a buried plate isn't drawn or written, and leaves no gap in the numbers" with scenarios {
  with_tool(() => {
    expect flattening("{paper} {thud} {old_arm} {bang} {new_arm}") == report(5, 4, 2)
    expect read_file("ep.flat") == """
      {mark_line}
      page 12 6

      // from paper
      plate "plate-1" \{
        tile 0 0 12 6 #fffdf7
      }

      // from new arm
      plate "plate-2" \{
        tile 4 1 4 2 #3366cc
      }

      draw "plate-1"
      {thud}
      {bang}
      draw "plate-2"

      """
    expect run_command("flatten ep.flat again.flat") == report(4, 4, 2)
  })
}

test "several tiles and draws bury a shadow together" with scenarios {
  with_tool(() => {
    expect flattening("""
      {paper} {thud}
      patch "old shadow" 4 1 10 2 #8080c0 multiply opacity 40%
      {bang}
      patch "sleeve" 4 1 2 2 #3366cc
      patch "cuff" 6 1 2 2 #ffffff
      lettering "휙" 7 2 2 4
      patch "glove" 8 1 4 2 #333333
      """)
      == report(8, 6, 3)
  })
}

test "a step that shows at one pixel, or only faintly, is kept" with scenarios {
  with_tool(() => {
    below = "{paper} {thud} {old_arm}"
    sleeve = `patch "new arm" 4 1 4 1 #3366cc patch "new hand" 4 2 3 1 #f5cba7`
    expect flattening("{below} {bang} {sleeve}") == report(6, 5, 2)
    expect flattening("{below} {bang} {new_arm}fe") == report(5, 5, 2)
    expect flattening("{below} {bang} {new_arm} multiply") == report(5, 5, 2)
    expect flattening("{below} group \"flashback\" opacity 80% \{ {bang} {new_arm} }")
      == report(6, 6, 2)
  })
}

test "a step is buried among its own group's steps" with scenarios {
  with_tool(() => {
    expect flattening("""
      {paper}
      group "flashback" opacity 80% \{
        patch "old door" 0 0 6 4 #7a8499
        lettering "똑똑" 4 2 4 3
        patch "new door" 0 0 6 5 #4a5590
      }
      """)
      == report(5, 4)
  })
}

test "a small screentone and a small haze each become a plate" with scenarios {
  with_tool(() => {
    dots = List.filled_by(8, at => "patch {at % 4 * 2} {at / 4 * 2} 1 1 #000000").join(" ")
    haze = List.filled_by(4, at => "patch \"haze\" {at} 0 {8 - 2 * at} 4 #ffffff01").join(" ")
    expect flattening("{card} group \"tone\" multiply \{ {dots} } lettering \"쿵\" 1 1 6 2 {haze}")
      == report(15, 3)
  })
}

fn not_made_by_flatten(name: Str) -> CommandResult {
  refusal("{name} wasn't made by flatten, so choose another name or delete it first")
}

test "with the two names swapped, the layered episode is left alone" with scenarios {
  with_tool(() => {
    write_file("ep.comic", balcony)
    write_file("ep.flat", "")
    expect run_command("flatten ep.comic ep.flat") == report(5, 2)
    expect run_command("flatten ep.flat ep.comic") == not_made_by_flatten("ep.comic")
    expect read_file("ep.comic") == balcony
    expect run_command("flatten ep.comic ep.flat") == report(5, 2)
  })
}

test "a marked file is replaced, even if it's damaged" with scenarios {
  with_tool(() => {
    write_file("ep.comic", balcony)
    write_file("ep.flat", "{mark_line}\r\npage 8 \{\{ cut sho")
    expect run_command("flatten ep.comic ep.flat") == report(5, 2)
    expect run_command("compare ep.comic ep.flat") == CommandResult { stdout: identical }
  })
}

test "the mark only counts as the whole first line" with scenarios {
  with_tool(() => {
    mine = each(
      "page 4 4\n{mark_line}\npatch 0 0 4 4 #ff0000\n",
      "{mark_line} But I've edited it since.\n{unmarked_flat}",
    )
    write_file("ep.comic", balcony)
    write_file("mine.comic", mine)
    expect run_command("flatten ep.comic mine.comic") == not_made_by_flatten("mine.comic")
    expect read_file("mine.comic") == mine
  })
}

test "a file that was flattened before the mark still opens, but isn't replaced" with scenarios {
  with_tool(() => {
    write_file("ep.comic", balcony)
    write_file("old.flat", unmarked_flat)
    expect run_command("flatten ep.comic old.flat") == not_made_by_flatten("old.flat")
    expect read_file("old.flat") == unmarked_flat
    expect run_command("flatten old.flat new.flat") == report(2, 2)
    expect run_command("compare old.flat new.flat") == CommandResult { stdout: identical }
  })
}

// Random bytes would never come near the mark, so files are also made of these pieces.
type Piece = mark | part_of_mark(u8) | line_ending(u8) | part_of_ending(u8) | bom | other(List<u8>)

fn Piece.bytes(self) -> List<u8> {
  endings = model.line_endings
  match self {
    :mark => copy mark_line.bytes
    :part_of_mark(size) => copy mark_line.bytes[..Int(size) % mark_line.size]
    :line_ending(at) => copy endings[Int(at) % endings.size].bytes
    :part_of_ending(at) => {
      ending = endings[Int(at) % endings.size].bytes
      copy ending[..ending.size - 1]
    }
    :bom => copy "\u{feff}".bytes
    :other(bytes) => bytes
  }
}

// Flattens onto a file that holds these bytes, and expects what the rule says of it.
fn expect_replaced_only_if_marked(contents: [u8]) {
  write_file("out", contents)
  outcome = run_command("flatten in out")
  is_marked = contents == mark_line.bytes
    or model.line_endings.any(ending => contents.starts_with(mark_line + ending))
  if is_marked or contents.is_empty() {
    expect outcome == report(3, 2)
    expect run_command("compare in out") == CommandResult { stdout: identical }
  } else {
    expect outcome == not_made_by_flatten("out")
    expect read_file_bytes("out") == copy contents
  }
}

test "any file is replaced if it's empty or marked, and is otherwise left alone" (
  pieces: List<Piece>,
) with scenarios {
  with_tool(() => {
    contents = pieces.flat_map(piece => piece.bytes())
    expect_replaced_only_if_marked(contents)
    expect_replaced_only_if_marked(concat([mark_line, contents]))
  })
}

test "each line ending ends the mark's line, but no part of one does" with scenarios {
  with_tool(() => {
    for ending in model.line_endings {
      for size in 0..=ending.size {
        start = concat([mark_line, ending.bytes[..size]])
        expect_replaced_only_if_marked(start)
        expect_replaced_only_if_marked(concat([start, [0xff, 0x00]]))
      }
    }
  })
}

test "a file that can't be read is left alone, even if it's empty or marked" with scenarios {
  with_tool(() => {
    contents = each("", "{mark_line}\n", "a note")
    write_file("out", contents)
    file_details.chmod("out", 0o200)
    expect run_command("flatten in out") == refusal("out: access is denied")
    expect read_file("out") == contents
  })
}

test "two runs can save the same output at once" with scenarios {
  with_tool(() => {
    write_file("ep.comic", balcony)
    check_concurrent("flatten in out", "flatten ep.comic out")
  })
}

const ink_comic = """
  page 2 5
  patch 0 0 1 2 #000000
  patch 1 0 1 1 #ff0000 opacity 1/2
  patch 1 1 1 1 #00ff00 opacity 1/1000
  patch 0 2 2 1 #3366cc
  patch 1 3 1 1 #ffcc0080
  patch 0 4 1 1 #ffffff
  patch 1 4 1 1 #00000040
  """

const lettered_comic = """
  page 8 6
  patch "paper" 0 0 8 5 #fffdf7
  group "panel" mask \{ patch 1 0 7 6 #000000 } \{
    patch "sky" 0 0 8 3 #9fd3f0
    patch "balloon" 1 0 5 3 #ffffff opacity 9/10
    lettering "001" 1 0 5 3
    lettering "002" 6 2 4 2 multiply
    patch "railing" 0 3 8 1 #333333 opacity 1/2
  }
  patch "glow" 0 4 8 2 #ff00ff mask \{ lettering "003" 2 4 4 3 }
  lettering "002" 6 2 4 2 opacity 1/3
  patch "dusk" 0 0 8 2 #ffd9b3 multiply opacity 1/3
  """

const bad_comic = """
  page 8 6
  lettering "쿵" 100 100 4 4
  lettering "a/b" 0 0 4 4
  lettering "002" 0 0 8 1
  lettering "002" 0 0 8 1 opacity 1/2
  lettering "001" 0 0 2 2
  """

const tall_comic = """
  page 1 1281
  patch 0 0 1 1281 #000000
  patch 0 0 1 1281 #010305 opacity 1/2
  patch 0 0 1 1281 #000000 opacity 1/2
  """

fn printed(lines: [Str]) -> CommandResult { CommandResult { stdout: "{lines.join("\n")}\n" } }

fn out_exists(name: Str) -> CommandResult {
  refusal("{name} already exists, so choose another name or delete it first")
}

// The slices of one episode are the lettering of the others.
fn with_lettering(scene: fn()) {
  with_tool(() => {
    write_file("ink.comic", ink_comic)
    write_file("ep.comic", lettered_comic)
    expect run_command("render ink.comic . en --slice 2")
      == printed(["001.png 2x2 4b7d7155", "002.png 2x2 da6c9ed3", "003.png 2x1 8923be6f"])
    scene()
  })
}

fn saved_image(path: Str) -> Image {
  (png.read(read_file_bytes(path) else panic("it's missing")) else panic("it's damaged")).decode()
}

fn names_here() -> List<Text> { io.list_names(".") }

test "an episode and its flattened version give the same slices" with scenarios {
  with_lettering(() => {
    lines = printed(["001.png 8x4 2133bcf5", "002.png 8x2 bff14e21"])
    expect run_command("render ep.comic en out --slice 4") == lines
    expect run_command("flatten ep.comic ep.flat").stdout
      == "before: 12 layers, with 4 for lettering\nafter: 11 layers, with 4 for lettering\n{identical}"
    expect run_command("render ep.flat en again --slice 4") == lines
    expect io.list_names("out") == ["001.png", "002.png"]
    for (name, checksum) in [("001.png", 0x2133bcf5), ("002.png", 0xbff14e21)] {
      expect saved_image("out/{name}").checksum() == checksum
      expect read_file_bytes("again/{name}") == read_file_bytes("out/{name}")
    }

    expect run_command("render ep.flat en out") == out_exists("out")
    expect saved_image("out/001.png").checksum() == 0x2133bcf5
  })
}

const english = embed "../examples/en/"

test "the README's translation renders, from either version of the episode" with scenarios {
  with_tool(() => {
    write_file("rooftop", rooftop)
    io.make_folders("en")
    for (name, bytes) in english { write_file("en/{name}", bytes) }
    expect run_command("flatten rooftop flat").exit_code == 0
    expect run_command("render {each("rooftop", "flat")} en out")
      == printed(["001.png 800x1280 9233f347", "002.png 800x120 d929b826"])
  })
}

test "the README's translation renders from a Mac's decomposed file names" with scenarios {
  with_tool(() => {
    write_file("rooftop", rooftop)
    io.make_folders("mac")
    for (name, bytes) in english { write_file("mac/{unicode.nfd(name)}", bytes) }
    expect run_command("render rooftop mac out")
      == printed(["001.png 800x1280 9233f347", "002.png 800x120 d929b826"])
  })
}

test "a damaged file is found in either form, and the message spells the name as the episode does"
    with scenarios {
  with_tool(() => {
    (composed, decomposed, long) = ("쿵", "\u{110f}\u{116e}\u{11bc}", "쿵".repeat(30))
    io.make_folders("mac")
    write_file("mac/{decomposed}.png", "Not a picture.\n")
    write_file("mac/cafe\u{301}.png", "Not a picture.\n")
    write_file(
      "ep.comic",
      """
        {card}
        lettering "{composed}" 0 0 4 4 lettering "{long}" 4 0 4 4 lettering "caf\u{e9}" 0 0 8 1
        """,
    )
    expect run_command("render ep.comic mac out") == CommandResult {
      exit_code: 2,
      stderr: """
        comicflat: lettering "caf\u{e9}" can't be read as an 8-bit RGBA PNG
        comicflat: lettering "{composed}" can't be read as an 8-bit RGBA PNG
        comicflat: lettering "{long}" has no image

        """,
    }

    io.make_folders("en")
    write_file("en/{composed}.png", "Not a picture.\n")
    write_file("ep.comic", "{card} lettering \"{decomposed}\" 0 0 4 4")
    expect run_command("render ep.comic en out")
      == refusal("lettering \"{decomposed}\" can't be read as an 8-bit RGBA PNG")
  })
}

test "a slice is 1,280 tall by default, and its pixels are only rounded once" with scenarios {
  with_tool(() => {
    write_file("tall.comic", tall_comic)
    expect run_command("render tall.comic . new")
      == printed(["001.png 1x1280 7c41f87a", "002.png 1x1 149f6be7"])
    expect saved_image("new/002.png").rows == [[Pixel { red: 0, green: 1, blue: 1, alpha: 255 }]]
  })
}

test "layered or flattened, all the problems with lettering are listed, and nothing is made"
    with scenarios {
  with_lettering(() => {
    write_file("bad.comic", bad_comic)
    expect run_command("flatten bad.comic bad.flat").exit_code == 0
    names = names_here()
    expect run_command("render {each("bad.comic", "bad.flat")} en new") == CommandResult {
      exit_code: 2,
      stderr: """
        comicflat: lettering "002" is 2x2, but its area is 8x1
        comicflat: lettering "a/b" can't be a file's name
        comicflat: lettering "쿵" has no image

        """,
    }

    expect names_here() == names
  })
}

test "an image that isn't a PNG, or can't be read, is refused even if it never shows"
    with scenarios {
  with_lettering(() => {
    write_file("ep.comic", "page 4 4\nlettering \"간판\" 0 0 4 4 opacity 0\n")
    match each(0..3) {
      0 => write_file("en/간판.png", "Not a picture.\n")
      1 => io.make_folders("en/간판.png")
      else => {
        io.copy_file("en/001.png", "en/간판.png")
        file_details.chmod("en/간판.png", 0o200)
      }
    }

    expect run_command("render ep.comic en out")
      == refusal(`lettering "간판" can't be read as an 8-bit RGBA PNG`)
    expect not io.exists("out")
  })
}

test "any name without a slash can have an image, and other files are ignored" with scenarios {
  with_lettering(() => {
    name = each(".", "..", " ", "-x", "a\\b", "a.png", "대사 1")
    write_file("named.comic", "page 2 2 lettering \"{name}\" 0 0 2 2")
    write_file("en/notes.png", "Not a picture.")
    file_name = "{name}.png"
    io.copy_file("en/001.png", "en/{file_name}")
    expect run_command("render named.comic en out") == printed(["001.png 2x2 4b7d7155"])
  })
}

// Pieces of names, with their forms written out from Unicode's charts. An episode may spell a name
// in a third way.
table Letter      | spelled: Str       | composed: Str | decomposed: Str {
  plain           | "a"                | "a"           | "a"
  syllable        | "\u{cff5}"         | "\u{cff5}"    | "\u{110f}\u{116e}\u{11bc}"
  jamo            | "\u{1103}\u{1162}" | "\u{b300}"    | "\u{1103}\u{1162}"
  kana            | "\u{30c9}"         | "\u{30c9}"    | "\u{30c8}\u{3099}"
  swapped_accents | "e\u{302}\u{323}"  | "\u{1ec7}"    | "e\u{323}\u{302}"
  angstrom        | "\u{212b}"         | "\u{c5}"      | "A\u{30a}"
  ligature        | "\u{fb01}"         | "\u{fb01}"    | "\u{fb01}"
}

type Stored = nothing | sound | damaged

// A name that's repeated many times is too long for the disk, in some of its forms or in all.
test "a lettering gets the first file that's there, of its name as spelled, composed and decomposed" (
  letters: [Letter; 2],
  is_long: Bool,
  stored: [Stored; 3],
) with scenarios {
  with_tool(() => {
    forms = [
      letters.map(letter => "{letter.spelled}"),
      letters.map(letter => "{letter.composed}"),
      letters.map(letter => "{letter.decomposed}"),
    ].map(pieces => pieces.join("").repeat(if is_long { 25 } else { 1 }))
    file_names = forms.map(form => "{form}.png")
    io.make_folders("en")

    // Each file's pixel tells it apart. A damaged file has none.
    var folder = Map<Text, Pixel?>()
    for at, name in file_names {
      if stored[at] == :nothing or name.size > 255 { continue }
      pixel = Pixel { red: u8(at), green: 0, blue: 0, alpha: 255 }
      file = png.encode(Image.new(1, [[pixel]]))
      write_file("en/{name}", if stored[at] == :sound { file[..] } else { file[..20] })
      folder[name] = if stored[at] == :sound { pixel } else { none }
    }

    lettering = "lettering \"{forms[0]}\""
    write_file("ep.comic", "page 1 1 {lettering} 0 0 1 1")
    outcome = run_command("render ep.comic en out")
    found = file_names.first_where(name => folder.has(name))
    if found is some(name) and folder[name] is some(pixel) {
      expect outcome.exit_code == 0 and saved_image("out/001.png").rows == [[pixel]]
    } else if found is none and file_names[0].size <= 255 {
      expect outcome == refusal("{lettering} has no image")
    } else {
      expect outcome == refusal("{lettering} can't be read as an 8-bit RGBA PNG")
    }
  })
}

test "with no folder of lettering, no name has an image" with scenarios {
  with_tool(() => {
    expect run_command("render in fr out") == refusal(`lettering "대사" has no image`)
  })
}

test "whatever is at OUT is left alone" with scenarios {
  with_lettering(() => {
    io.make_folders("empty")
    file_details.make_symlink("empty", "link")
    file_details.make_symlink("nowhere", "dangling")
    names = names_here()
    out = each("empty", "link", "dangling", "ep.comic", "en", ".")
    expect run_command("render ep.comic en {out}") == out_exists(out)
    expect names_here() == names and io.list_names("empty") == []
    expect read_file("ep.comic") == lettered_comic
  })
}

test "a page that's too large, or a file that can't be read or saved, is refused" with scenarios {
  with_lettering(() => {
    write_file("wide", "page 10001 1")
    write_file("long", "page 1 1999")
    names = names_here()
    expect run_command("render wide en out") == refusal("the page is over 10,000 pixels wide")
    expect run_command("render long en out --slice 2")
      == refusal("the page needs over 999 slices at --slice 2")
    expect run_command("render missing en out") == refusal("missing: no such file or folder")
    expect run_command("render ep.comic en missing/out")
      == refusal("missing/out: no such file or folder")
    for height in ["0", "10001", "-1", "1.5"] {
      outcome = run_command("render ep.comic en out --slice {height}")
      expect outcome.exit_code == 2 and outcome.stdout == ""
    }

    expect names_here() == names
  })
}

test "if the disk fills up after the first slice, nothing is printed or left" with scenarios {
  with_lettering(() => {
    names = names_here()
    scenarios.main_host().edit_disk(disk => { disk.free_bytes = 150 })
    expect run_command("render ep.comic en out --slice 1") == refusal("out: the disk is full")
    expect names_here() == names
  })
}

test "whatever fails, the slices appear whole or not at all" with scenarios {
  with_lettering(() => check_all_or_nothing("render ep.comic en out --slice 4"))
}

test "of two runs that render to the same OUT at once, one has it all" with scenarios {
  with_lettering(() => {
    check_concurrent("render ep.comic en out --slice 4", "render ink.comic en out", busy: ["busy"])
  })
}

test "a color that hex can't spell is reported in fractions" with scenarios {
  with_tool(() => {
    expect comparing(
      "page 2 1\npatch 0 0 2 1 #555555\npatch 1 0 1 1 #555555 multiply\n",
      "page 2 1\npatch 0 0 1 1 #555555\npatch 1 0 1 1 #1c1c1c\n",
    ) == different("pixel 1 0 with blank lettering is rgba(1/9 1/9 1/9 1) against #1c1c1c")
  })
}

test "the page's size comes before a move that shows" with scenarios {
  with_tool(() => {
    expect comparing("page 8 4\nlettering \"쿵\" 0 0 4 4\n", "page 8 5\nlettering \"쿵\" 0 1 4 4\n")
      == different("the pages aren't the same size")
  })
}

test "a lettering's name can't be used with two areas" with scenarios {
  with_tool(() => {
    expect flattening("""
      page 8 4
      lettering "bang" 0 0 4 4
      lettering "bang" 1 1 4 4 opacity 1/2
      """)
      == refusal("ep.comic:3:11: this lettering was already declared with another area")
  })
}

test "shading sinks past lettering that multiplies, but a wall stays over a sign" with scenarios {
  with_tool(() => {
    expect flattening("""
      {paper}
      lettering "간판" 0 0 4 2
      patch "wall" 0 0 4 2 #7a8499
      lettering "쿵" 6 0 6 4 multiply
      patch "dusk" 6 0 6 6 #ffd9b3 multiply
      """)
      == report(5, 4, 2)
  })
}

// With `count` lines each way, one plate would have 3 * count^2 tiles.
fn crosshatch(count: Int) -> Text {
  down = List.filled_by(count, at => "patch {2 * at + 1} 0 1 {2 * count} #00000020\n")
  across = List.filled_by(count, at => "patch 0 {2 * at + 1} {2 * count} 1 #00000020\n")
  "page 120 120\n" + (down + across).join("")
}

test "a crosshatch of 9,747 tiles is one plate" with scenarios {
  with_tool(() => {
    unit = "with 0 for lettering"
    expect flattening(crosshatch(57))
      == CommandResult { stdout: "before: 114 layers, {unit}\nafter: 1 layer, {unit}\n{identical}" }
  })
}

test "a crosshatch of 10,092 tiles is two plates, which render" with scenarios {
  with_tool(() => {
    expect flattening(crosshatch(58)) == report(116, 2, 0)
    expect run_command("render ep.flat . out --slice 100")
      == printed(["001.png 120x100 ce05c359", "002.png 120x20 1867dc29"])
  })
}
