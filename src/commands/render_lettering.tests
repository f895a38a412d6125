// How `render` finds each lettering's image, and what it says if it can't.
import file_details
import io
import unicode
import server/scenarios { CommandResult, run_command, write_file }
import ../image { Image, Pixel }
import ../main { card, english, printed, refusal, rooftop, with_tool }
import ../png
import ./render { names_here, saved_image, with_lettering }

const bad_comic = """
  page 8 6
  lettering "쿵" 100 100 4 4
  lettering "a/b" 0 0 4 4
  lettering "002" 0 0 8 1
  lettering "002" 0 0 8 1 opacity 1/2
  lettering "001" 0 0 2 2
  """

test "layered or flattened, all the problems with lettering are listed, and nothing is made"
    with scenarios {
  with_lettering(() => {
    write_file("bad.comic", bad_comic)
    expect run_command("flatten bad.comic bad.flat").exit_code == 0
    names = names_here()
    expect run_command("render {each("bad.comic", "bad.flat")} en new") == CommandResult {
      exit_code: 2,
      stderr: """
        comicflat: lettering "002" is 2x2, but its area is 8x1
        comicflat: lettering "a/b" can't be a file's name
        comicflat: lettering "쿵" has no image

        """,
    }

    expect names_here() == names
  })
}

test "an image that isn't a PNG, or can't be read, is refused even if it never shows"
    with scenarios {
  with_lettering(() => {
    write_file("ep.comic", "page 4 4\nlettering \"간판\" 0 0 4 4 opacity 0\n")
    match each(0..3) {
      0 => write_file("en/간판.png", "Not a picture.\n")
      1 => io.make_folders("en/간판.png")
      else => {
        io.copy_file("en/001.png", "en/간판.png")
        file_details.chmod("en/간판.png", 0o200)
      }
    }

    expect run_command("render ep.comic en out")
      == refusal(`lettering "간판" can't be read as an 8-bit RGBA PNG`)
    expect not io.exists("out")
  })
}

test "with no folder of lettering, no name has an image" with scenarios {
  with_tool(() => {
    expect run_command("render in fr out") == refusal(`lettering "대사" has no image`)
  })
}

test "any name without a slash can have an image, and other files are ignored" with scenarios {
  with_lettering(() => {
    name = each(".", "..", " ", "-x", "a\\b", "a.png", "대사 1")
    write_file("named.comic", "page 2 2 lettering \"{name}\" 0 0 2 2")
    write_file("en/notes.png", "Not a picture.")
    file_name = "{name}.png"
    io.copy_file("en/001.png", "en/{file_name}")
    expect run_command("render named.comic en out") == printed(["001.png 2x2 4b7d7155"])
  })
}

// Composed and decomposed names

test "the rooftop's translation renders from a Mac's decomposed file names" with scenarios {
  with_tool(() => {
    write_file("rooftop", rooftop)
    io.make_folders("mac")
    for (name, bytes) in english { write_file("mac/{unicode.nfd(name)}", bytes) }
    expect run_command("render rooftop mac out")
      == printed(["001.png 800x1280 9233f347", "002.png 800x120 d929b826"])
  })
}

test "a damaged file is found in either form, and the message spells the name as the episode does"
    with scenarios {
  with_tool(() => {
    (composed, decomposed, long) = ("쿵", "\u{110f}\u{116e}\u{11bc}", "쿵".repeat(30))
    io.make_folders("mac")
    write_file("mac/{decomposed}.png", "Not a picture.\n")
    write_file("mac/cafe\u{301}.png", "Not a picture.\n")
    write_file(
      "ep.comic",
      """
        {card}
        lettering "{composed}" 0 0 4 4 lettering "{long}" 4 0 4 4 lettering "caf\u{e9}" 0 0 8 1
        """,
    )
    expect run_command("render ep.comic mac out") == CommandResult {
      exit_code: 2,
      stderr: """
        comicflat: lettering "caf\u{e9}" can't be read as an 8-bit RGBA PNG
        comicflat: lettering "{composed}" can't be read as an 8-bit RGBA PNG
        comicflat: lettering "{long}" has no image

        """,
    }

    io.make_folders("en")
    write_file("en/{composed}.png", "Not a picture.\n")
    write_file("ep.comic", "{card} lettering \"{decomposed}\" 0 0 4 4")
    expect run_command("render ep.comic en out")
      == refusal("lettering \"{decomposed}\" can't be read as an 8-bit RGBA PNG")
  })
}

// Pieces of names, with their forms written out from Unicode's charts. An episode may spell a name
// in a third way.
table Letter      | spelled: Str       | composed: Str | decomposed: Str {
  plain           | "a"                | "a"           | "a"
  syllable        | "\u{cff5}"         | "\u{cff5}"    | "\u{110f}\u{116e}\u{11bc}"
  jamo            | "\u{1103}\u{1162}" | "\u{b300}"    | "\u{1103}\u{1162}"
  kana            | "\u{30c9}"         | "\u{30c9}"    | "\u{30c8}\u{3099}"
  swapped_accents | "e\u{302}\u{323}"  | "\u{1ec7}"    | "e\u{323}\u{302}"
  angstrom        | "\u{212b}"         | "\u{c5}"      | "A\u{30a}"
  ligature        | "\u{fb01}"         | "\u{fb01}"    | "\u{fb01}"
}

type Stored = nothing | sound | damaged

// A name that's repeated many times is too long for the disk, in some of its forms or in all.
test "a lettering gets the first file that's there, of its name as spelled, composed and decomposed" (
  letters: [Letter; 2],
  is_long: Bool,
  stored: [Stored; 3],
) with scenarios {
  with_tool(() => {
    forms = [
      letters.map(letter => "{letter.spelled}"),
      letters.map(letter => "{letter.composed}"),
      letters.map(letter => "{letter.decomposed}"),
    ].map(pieces => pieces.join("").repeat(if is_long { 25 } else { 1 }))
    file_names = forms.map(form => "{form}.png")
    io.make_folders("en")

    // Each file's pixel tells it apart. A damaged file has none.
    var folder = Map<Text, Pixel?>()
    for at, name in file_names {
      if stored[at] == :nothing or name.size > 255 { continue }
      pixel = Pixel { red: u8(at), green: 0, blue: 0, alpha: 255 }
      file = png.encode(Image.new(1, [[pixel]]))
      write_file("en/{name}", if stored[at] == :sound { file[..] } else { file[..20] })
      folder[name] = if stored[at] == :sound { pixel } else { none }
    }

    lettering = "lettering \"{forms[0]}\""
    write_file("ep.comic", "page 1 1 {lettering} 0 0 1 1")
    outcome = run_command("render ep.comic en out")
    found = file_names.first_where(name => folder.has(name))
    if found is some(name) and folder[name] is some(pixel) {
      expect outcome.exit_code == 0 and saved_image("out/001.png").rows == [[pixel]]
    } else if found is none and file_names[0].size <= 255 {
      expect outcome == refusal("{lettering} has no image")
    } else {
      expect outcome == refusal("{lettering} can't be read as an 8-bit RGBA PNG")
    }
  })
}
