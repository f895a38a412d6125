// Which files `flatten` may replace, and what a failed save leaves.
import file_details
import server/scenarios {
  CommandResult, check_all_or_nothing, check_concurrent, read_file, read_file_bytes, run_command,
  write_file,
}
import ../main { identical, mark_line, refusal, report, sky_comic, with_tool }
import ../model

const balcony = """
  page 8 6
  patch "paper" 0 0 8 6 #ffffff
  patch "sky" 0 0 8 3 #9fd3f0
  patch "balloon" 1 1 4 3 #ffffff
  lettering "대사" 2 2 2 1
  patch "railing" 0 5 8 1 #333333

  """

// This is how a flattened file looked before there was a mark.
const unmarked_flat = """
  page 4 4

  // from paper
  plate "plate-1" \{
    tile 0 0 4 4 #ffffff
  }

  draw "plate-1"
  lettering "쿵" 1 1 2 2

  """

fn not_made_by_flatten(name: Str) -> CommandResult {
  refusal("{name} wasn't made by flatten, so choose another name or delete it first")
}

test "the episode is never overwritten, and a mistake in it leaves the output alone"
    with scenarios {
  with_tool(() => {
    expect run_command("flatten in ./in")
      == refusal("./in is the episode itself, so choose another name")
    write_file("bad", "page")
    expect run_command("flatten bad in") == refusal("bad:1:5: expected a whole number of pixels")
    expect read_file("in") == sky_comic
  })
}

test "with the two names swapped, the layered episode is left alone" with scenarios {
  with_tool(() => {
    write_file("ep.comic", balcony)
    write_file("ep.flat", "")
    expect run_command("flatten ep.comic ep.flat") == report(5, 2)
    expect run_command("flatten ep.flat ep.comic") == not_made_by_flatten("ep.comic")
    expect read_file("ep.comic") == balcony
    expect run_command("flatten ep.comic ep.flat") == report(5, 2)
  })
}

test "a file that can't be read is left alone, even if it's empty or marked" with scenarios {
  with_tool(() => {
    contents = each("", "{mark_line}\n", "a note")
    write_file("out", contents)
    file_details.chmod("out", 0o200)
    expect run_command("flatten in out") == refusal("out: access is denied")
    expect read_file("out") == contents
  })
}

// The mark

test "a marked file is replaced, even if it's damaged" with scenarios {
  with_tool(() => {
    write_file("ep.comic", balcony)
    write_file("ep.flat", "{mark_line}\r\npage 8 \{\{ cut sho")
    expect run_command("flatten ep.comic ep.flat") == report(5, 2)
    expect run_command("compare ep.comic ep.flat") == CommandResult { stdout: identical }
  })
}

test "the mark only counts as the whole first line" with scenarios {
  with_tool(() => {
    mine = each(
      "page 4 4\n{mark_line}\npatch 0 0 4 4 #ff0000\n",
      "{mark_line} But I've edited it since.\n{unmarked_flat}",
    )
    write_file("ep.comic", balcony)
    write_file("mine.comic", mine)
    expect run_command("flatten ep.comic mine.comic") == not_made_by_flatten("mine.comic")
    expect read_file("mine.comic") == mine
  })
}

test "a file that was flattened before the mark still opens, but isn't replaced" with scenarios {
  with_tool(() => {
    write_file("ep.comic", balcony)
    write_file("old.flat", unmarked_flat)
    expect run_command("flatten ep.comic old.flat") == not_made_by_flatten("old.flat")
    expect read_file("old.flat") == unmarked_flat
    expect run_command("flatten old.flat new.flat") == report(2, 2)
    expect run_command("compare old.flat new.flat") == CommandResult { stdout: identical }
  })
}

// Random bytes would never come near the mark, so files are also made of these pieces.
type Piece = mark | part_of_mark(u8) | line_ending(u8) | part_of_ending(u8) | bom | other(List<u8>)

fn Piece.bytes(self) -> List<u8> {
  endings = model.line_endings
  match self {
    :mark => copy mark_line.bytes
    :part_of_mark(size) => copy mark_line.bytes[..Int(size) % mark_line.size]
    :line_ending(at) => copy endings[Int(at) % endings.size].bytes
    :part_of_ending(at) => {
      ending = endings[Int(at) % endings.size].bytes
      copy ending[..ending.size - 1]
    }
    :bom => copy "\u{feff}".bytes
    :other(bytes) => bytes
  }
}

// Flattens onto a file that holds these bytes, and expects what the rule says of it.
fn expect_replaced_only_if_marked(contents: [u8]) {
  write_file("out", contents)
  outcome = run_command("flatten in out")
  is_marked = contents == mark_line.bytes
    or model.line_endings.any(ending => contents.starts_with(mark_line + ending))
  if is_marked or contents.is_empty() {
    expect outcome == report(3, 2)
    expect run_command("compare in out") == CommandResult { stdout: identical }
  } else {
    expect outcome == not_made_by_flatten("out")
    expect read_file_bytes("out") == copy contents
  }
}

test "any file is replaced if it's empty or marked, and is otherwise left alone" (
  pieces: List<Piece>,
) with scenarios {
  with_tool(() => {
    contents = pieces.flat_map(piece => piece.bytes())
    expect_replaced_only_if_marked(contents)
    expect_replaced_only_if_marked(concat([mark_line, contents]))
  })
}

test "each line ending ends the mark's line, but no part of one does" with scenarios {
  with_tool(() => {
    for ending in model.line_endings {
      for size in 0..=ending.size {
        start = concat([mark_line, ending.bytes[..size]])
        expect_replaced_only_if_marked(start)
        expect_replaced_only_if_marked(concat([start, [0xff, 0x00]]))
      }
    }
  })
}

// Saving

test "an earlier output is replaced, and one that can't be saved gets no verdict" with scenarios {
  with_tool(() => {
    write_file("empty", "page 1 1")
    write_file("out", "{mark_line}\n{sky_comic}")
    expect run_command("flatten empty out").exit_code == 0
    expect read_file("out") == "{mark_line}\npage 1 1\n\n"
    expect run_command("flatten in missing/out") == refusal("missing/out: no such file or folder")
  })
}

test "whatever fails, the output is the old one or the new one" with scenarios {
  with_tool(() => {
    write_file("out", "{mark_line}\npage 1 1")
    check_all_or_nothing("flatten in out")
  })
}

test "two runs can save the same output at once" with scenarios {
  with_tool(() => {
    write_file("ep.comic", balcony)
    check_concurrent("flatten in out", "flatten ep.comic out")
  })
}
