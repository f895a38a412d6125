// The slices that `render` makes, and the folder that it saves them in. render_lettering.tests has
// how it finds each lettering's image.
import file_details
import io
import server/scenarios {
  CommandResult, check_all_or_nothing, check_concurrent, read_file, read_file_bytes, run_command,
  write_file,
}
import ../image { Image, Pixel }
import ../main { identical, printed, refusal, with_tool }
import ../png

const ink_comic = """
  page 2 5
  patch 0 0 1 2 #000000
  patch 1 0 1 1 #ff0000 opacity 1/2
  patch 1 1 1 1 #00ff00 opacity 1/1000
  patch 0 2 2 1 #3366cc
  patch 1 3 1 1 #ffcc0080
  patch 0 4 1 1 #ffffff
  patch 1 4 1 1 #00000040
  """

const lettered_comic = """
  page 8 6
  patch "paper" 0 0 8 5 #fffdf7
  group "panel" mask \{ patch 1 0 7 6 #000000 } \{
    patch "sky" 0 0 8 3 #9fd3f0
    patch "balloon" 1 0 5 3 #ffffff opacity 9/10
    lettering "001" 1 0 5 3
    lettering "002" 6 2 4 2 multiply
    patch "railing" 0 3 8 1 #333333 opacity 1/2
  }
  patch "glow" 0 4 8 2 #ff00ff mask \{ lettering "003" 2 4 4 3 }
  lettering "002" 6 2 4 2 opacity 1/3
  patch "dusk" 0 0 8 2 #ffd9b3 multiply opacity 1/3
  """

// The slices of one episode are the lettering of the others.
pub fn with_lettering(scene: fn()) {
  with_tool(() => {
    write_file("ink.comic", ink_comic)
    write_file("ep.comic", lettered_comic)
    expect run_command("render ink.comic . en --slice 2")
      == printed(["001.png 2x2 4b7d7155", "002.png 2x2 da6c9ed3", "003.png 2x1 8923be6f"])
    scene()
  })
}

pub fn saved_image(path: Str) -> Image {
  (png.read(read_file_bytes(path) else panic("it's missing")) else panic("it's damaged")).decode()
}

pub fn names_here() -> List<Text> { io.list_names(".") }

fn out_exists(name: Str) -> CommandResult {
  refusal("{name} already exists, so choose another name or delete it first")
}

test "an episode and its flattened version give the same slices" with scenarios {
  with_lettering(() => {
    lines = printed(["001.png 8x4 2133bcf5", "002.png 8x2 bff14e21"])
    expect run_command("render ep.comic en out --slice 4") == lines
    expect run_command("flatten ep.comic ep.flat").stdout
      == "before: 12 layers, with 4 for lettering\nafter: 11 layers, with 4 for lettering\n{identical}"
    expect run_command("render ep.flat en again --slice 4") == lines
    expect io.list_names("out") == ["001.png", "002.png"]
    for (name, checksum) in [("001.png", 0x2133bcf5), ("002.png", 0xbff14e21)] {
      expect saved_image("out/{name}").checksum() == checksum
      expect read_file_bytes("again/{name}") == read_file_bytes("out/{name}")
    }

    expect run_command("render ep.flat en out") == out_exists("out")
    expect saved_image("out/001.png").checksum() == 0x2133bcf5
  })
}

const tall_comic = """
  page 1 1281
  patch 0 0 1 1281 #000000
  patch 0 0 1 1281 #010305 opacity 1/2
  patch 0 0 1 1281 #000000 opacity 1/2
  """

test "a slice is 1,280 tall by default, and its pixels are only rounded once" with scenarios {
  with_tool(() => {
    write_file("tall.comic", tall_comic)
    expect run_command("render tall.comic . new")
      == printed(["001.png 1x1280 7c41f87a", "002.png 1x1 149f6be7"])
    expect saved_image("new/002.png").rows == [[Pixel { red: 0, green: 1, blue: 1, alpha: 255 }]]
  })
}

test "a page that's too large, or a file that can't be read or saved, is refused" with scenarios {
  with_lettering(() => {
    write_file("wide", "page 10001 1")
    write_file("long", "page 1 1999")
    names = names_here()
    expect run_command("render wide en out") == refusal("the page is over 10,000 pixels wide")
    expect run_command("render long en out --slice 2")
      == refusal("the page needs over 999 slices at --slice 2")
    expect run_command("render missing en out") == refusal("missing: no such file or folder")
    expect run_command("render ep.comic en missing/out")
      == refusal("missing/out: no such file or folder")
    for height in ["0", "10001", "-1", "1.5"] {
      outcome = run_command("render ep.comic en out --slice {height}")
      expect outcome.exit_code == 2 and outcome.stdout == ""
    }

    expect names_here() == names
  })
}

// Saving

test "whatever is at OUT is left alone" with scenarios {
  with_lettering(() => {
    io.make_folders("empty")
    file_details.make_symlink("empty", "link")
    file_details.make_symlink("nowhere", "dangling")
    names = names_here()
    out = each("empty", "link", "dangling", "ep.comic", "en", ".")
    expect run_command("render ep.comic en {out}") == out_exists(out)
    expect names_here() == names and io.list_names("empty") == []
    expect read_file("ep.comic") == lettered_comic
  })
}

test "if the disk fills up after the first slice, nothing is printed or left" with scenarios {
  with_lettering(() => {
    names = names_here()
    scenarios.main_host().edit_disk(disk => { disk.free_bytes = 150 })
    expect run_command("render ep.comic en out --slice 1") == refusal("out: the disk is full")
    expect names_here() == names
  })
}

test "whatever fails, the slices appear whole or not at all" with scenarios {
  with_lettering(() => check_all_or_nothing("render ep.comic en out --slice 4"))
}

test "of two runs that render to the same OUT at once, one has it all" with scenarios {
  with_lettering(() => {
    check_concurrent("render ep.comic en out --slice 4", "render ink.comic en out", busy: ["busy"])
  })
}
