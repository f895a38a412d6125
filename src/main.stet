// The command. Only this module reads or writes anything.
import cli
import file_trees
import io
import scan
import system
import ./area { Area }
import ./art { Art, Episode, are_alike_in }
import ./compare { Difference, Trial }
import ./flatten
import ./mark
import ./matching
import ./parse
import ./png
import ./render { SliceHeight }
import ./translation { Entry, Translation }
import ./write

// Only these two can change a file, so their claims cover all that's ever saved.
claim never uses files except [files.read, flatten_file, render_file]

// Merges a comic's fixed layers ahead of time, and leaves a few steps for its lettering.
data Options { command: Command }

type Command =
  | flatten(episode: cli.File, out: cli.File)   // write the plates and the remaining steps to OUT
  | compare(first: cli.File, second: cli.File)  // compare two versions, with made-up lettering
  // save a translation as PNG slices in the new folder OUT
  | render(episode: cli.File, lettering: cli.File, out: cli.File, Slicing)

data Slicing {
  height: SliceHeight = 1280,  // how tall each slice is
}

Options is cli.Cli { command as "COMMAND" }
Slicing is cli.Cli { height as "--slice HEIGHT" }

type Mistake { message: Text }

fn read_episode(file: cli.File) -> Episode {
  claim if succeeds {
    any io.read_text(path, _) returned contents {
      path == file.path()
        and any parse.episode(text) returned parsed { text == contents and parsed == result }
    }
  }

  parse.episode(io.read_text(file.path())) catch scan.ParseError(e) {
    fail Mistake { message: "{file.path().display()}:{e.line}:{e.column}: {e.message}" }
  }
}

spec fn was_read_from(file: cli.File, episode: Episode) -> Bool {
  any read_episode(source) returned parsed { source == file and parsed == episode }
}

fn verdict(difference: Difference?) -> Text {
  claim result.starts_with("identical") == (difference is none)

  size = compare.image_size
  match difference {
    none => "identical: every pixel, with {Trial.all.size} made-up {size}x{size} images for each lettering"
    some(:page_size) => "different: the pages aren't the same size"
    some(:pixel(point, trial, first, second)) => {
      colors = "{write.color(first)} against {write.color(second)}"
      "different: pixel {point.x} {point.y} with {trial.name} lettering is {colors}"
    }
    some(:moved(first, second)) => {
      areas = "{write.area(first.area)} against {write.area(second.area)}"
      "different: lettering \"{first.name}\" is at {areas}"
    }
  }
}

fn size_of(episode: Episode) -> Text {
  picture = episode.picture()
  layers = picture.layer_count().with_noun("layer", "layers")
  "{layers}, with {picture.letterings().size.with_commas()} for lettering"
}

// Returns the text to save, and what a later run would read from it.
fn flattened_text(original: Episode) -> (Text, Episode) {
  claim result.1.page == original.page
  claim are_alike_in(result.1.picture(), original.picture(), original.page)

  steps = flatten.flatten(original)
  text = "{mark.line}\n{write.episode(steps)}"
  flat = parse.episode(text) catch e { panic("the flattened episode doesn't read back: {e}") }
  if not matching.episodes_match(flat, steps) {
    panic("the flattened episode reads back as other steps")
  }

  (text, flat)
}

// Whether OUT, when it was looked at, had nothing in it that has to be kept.
spec fn was_found_replaceable(out: Path) -> Bool {
  (any io.stat(path) returned found {
    path == out and (found is none or found?.kind is some(:folder | :pipe | :socket | :char_device))
  })
    or every contents: List<u8> {
      if io.holds(out.display(), contents) { mark.is_replaceable(contents) }
    }
}

// Reads only the start of OUT, which may be a huge file of any kind.
fn may_replace(out: Path) -> Bool {
  claim never uses files except [files.read]
  claim if succeeds and result { was_found_replaceable(out) }

  // No file is refused that's empty or marked.
  claim every contents: List<u8> {
    if succeeds and io.holds(out.display(), contents) and mark.is_replaceable(contents) { result }
  }

  found = io.stat(out) else return true

  // These have no contents to lose, and a read might wait forever. Saving deals with them.
  if found.kind is :folder | :pipe | :socket | :char_device { return true }
  var start = [u8(0); mark.deciding_size]
  size = io.open(out).read_at(0, edit start)
  mark.allows_replacing(start[..size])
}

fn flatten_file(file: cli.File, out: cli.File) -> u8 {
  // The one change is a save of OUT, all at once, after OUT was found not to be the episode.
  claim never uses files except [files.read, io.save]
  claim io.save.calls.size <= 1
  claim if succeeds { io.save returned _ }
  claim before io.save(path, _, is_durable) {
    path == out.path()
      and is_durable
      and any io.is_same_file(one, other) returned false { one == file.path() and other == path }
  }

  // Nobody's work is saved over, and what's saved can be replaced by a later run.
  claim before io.save(path, _, _) { was_found_replaceable(path) }
  claim before io.save(_, bytes, _) { mark.is_replaceable(bytes) }

  // What's saved reads back with the episode's pixels for any lettering, and all of its lettering.
  // It has also been compared with the episode.
  claim before io.save(_, bytes, _) {
    any read_episode(source) returned original {
      source == file and any parse.episode(text) returned saved {
        text.bytes == bytes
          and saved.page == original.page
          and are_alike_in(saved.picture(), original.picture(), original.page)
          and any compare.difference(one, other) returned none {
            one == original and other == saved
          }
      }
    }
  }

  if io.is_same_file(file.path(), out.path()) {
    fail Mistake { message: "{out.path().display()} is the episode itself, so choose another name" }
  }

  original = read_episode(file)
  (text, flat) = flattened_text(original)
  difference = compare.difference(original, flat)
  if difference is not none {
    panic("flattening changed the picture. {verdict(difference)}")
  }

  // This comes last, since OUT may have been written while the episode was being flattened.
  if not may_replace(out.path()) {
    name = out.path().display()
    fail Mistake {
      message: "{name} wasn't made by flatten, so choose another name or delete it first",
    }
  }

  io.save(out.path(), text)
  Console.print("before: {size_of(original)}")
  Console.print("after: {size_of(flat)}")
  Console.print(verdict(difference))
  0
}

fn compare_files(first: cli.File, second: cli.File) -> u8 {
  // The verdict and the exit code are those of comparing these two files.
  claim if succeeds {
    any compare.difference(one, other) returned found {
      was_read_from(first, one)
        and was_read_from(second, other)
        and io.printed() == "{verdict(found)}\n".bytes
        and result == if found is none { 0 } else { 1 }
    }
  }

  difference = compare.difference(read_episode(first), read_episode(second))
  Console.print(verdict(difference))
  if difference is none { 0 } else { 1 }
}

// The name is data, so a link is only followed to another file in the folder.
fn look_up(folder: Path, name: Str) -> Entry {
  path: Path = "{folder}/{name}"
  {
    found = io.stat(path) else return :missing

    // Reading a pipe or a device might never end, and a file of another kind may be huge.
    if found.kind is not :file { return :unreadable }
    start = io.open(path).read_exact(0, png.signature.size) else return :unreadable
    if start == png.signature { :file(io.read(path)) } else { :unreadable }
  } catch _ {
    // This doesn't follow links, so it finds one that leads outside or goes round in a loop.
    is_there = io.exists(path) catch _ { false }
    if is_there { :unreadable } else { :unreachable }
  }
}

fn slices_of(page: Area, height: SliceHeight) -> List<Area> {
  render.slices(page, height) catch reason {
    message = match reason {
      :too_wide => "the page is over {render.max_width.with_commas()} pixels wide"
      :too_many_slices => "the page needs over {render.max_slices} slices at --slice {height}"
    }

    fail Mistake { message }
  }
}

fn already_exists(out: Path) -> Mistake {
  Mistake { message: "{out.display()} already exists, so choose another name or delete it first" }
}

// Returns a line for each slice. One slice at a time is held in memory.
fn save_slices(out: Path, picture: Art, slices: [Area], language: Translation) -> List<Text> {
  // No slice is made unless every lettering has an image that fits its area.
  proved require language.is_complete_for(picture)

  // The one change is a new folder at OUT, which replaces nothing and appears all at once.
  claim never uses files except [file_trees.save_tree_with, file_trees.TreeWriter.add_file]
  claim file_trees.save_tree_with.calls.size <= 1
  claim if succeeds { file_trees.save_tree_with returned _ }
  claim before file_trees.save_tree_with(path, rules, _) {
    path == out and rules.durable and not rules.replace_target and not rules.allow_empty_target
  }

  // The files are numbered from 1, and each is encoded from its own slice's exact pixels.
  claim before file_trees.TreeWriter.add_file(_, name, _, _) {
    slices.get(file_trees.TreeWriter.add_file.calls.size) is some(slice)
      and name == "{(file_trees.TreeWriter.add_file.calls.size + 1).zero_pad(3)}.png"
      and last png.encode(pixels) returned _
      and render.is_image_of(pixels, picture, slice, language)
  }

  claim if succeeds { file_trees.TreeWriter.add_file.calls.size == slices.size }

  var lines = List<Text>()
  options = system.TreeOptions { max_total_bytes: system.no_limit, mode: 0o666 }
  file_trees.save_tree_with(out, options, tree => {
    for at, slice in slices {
      name = "{(at + 1).zero_pad(3)}.png"
      pixels = render.image_of(picture, slice, language)
      file = png.encode(pixels)
      tree.add_file(name, add => add(file))
      lines.push("{name} {pixels.width}x{pixels.height()} {pixels.checksum().hex(8)}")
    }
  }) catch e {
    if e.code == "exists" { fail already_exists(out) }
    fail Mistake { message: "{out.display()}: {e.reason}" }
  }

  lines
}

fn render_file(file: cli.File, lettering: cli.File, out: cli.File, height: SliceHeight) -> u8 {
  // The one save is of this episode's whole page, with the lettering that was loaded for it.
  claim never uses files except [files.read, save_slices]
  claim save_slices.calls.size <= 1
  claim before save_slices(path, art, areas, images) {
    path == out.path()
      and (any io.exists(name) returned false { name == path })
      and (any translation.load(_, _) returned loaded { identical(loaded, images) })
      and any read_episode(source) returned read {
        source == file and art == read.picture() and render.are_slices(areas, read.page, height)
      }
  }

  // Nothing is printed until all of the slices are saved.
  claim before Console.print(_) { save_slices returned _ }
  claim if succeeds { result == 0 and save_slices returned _ }

  episode = read_episode(file)
  slices = slices_of(episode.page, height)
  picture = episode.into_picture()
  language = translation.load(picture, name => look_up(lettering.path(), name))
  if io.exists(out.path()) { fail already_exists(out.path()) }
  for line in save_slices(out.path(), picture, slices, language) { Console.print(line) }
  0
}

fn run(command: Command) -> u8 {
  // Only `flatten` and `render` save, once, and with their files in their own roles.
  claim flatten_file.calls.size <= 1
  claim before flatten_file(file, out) { command == :flatten(file, out) }
  claim render_file.calls.size <= 1
  claim before render_file(file, lettering, out, height) {
    command == :render(file, lettering, out, Slicing { height })
  }

  // The exit code is that of running this command on its files.
  claim if succeeds {
    match command {
      :flatten(_, _) => any flatten_file returned code { code == result }
      :compare(first, second) => any compare_files(one, other) returned code {
        one == first and other == second and code == result
      }
      :render(_, _, _, _) => any render_file returned code { code == result }
    }
  }

  match command {
    :flatten(episode, out) => flatten_file(episode, out)
    :compare(first, second) => compare_files(first, second)
    :render(episode, lettering, out, slicing) =>
      render_file(episode, lettering, out, slicing.height)
  }
}

fn main() -> u8 {
  // The command that was given is run once, and its exit code is the program's.
  claim never uses files except [run]
  claim run.calls.size <= 1
  claim before run(command) {
    any cli.read<Options> returned options { options.command == command }
  }

  claim every run returned code { result == code }

  options = cli.read<Options>("comicflat") catch e { return cli.report(e) }
  run(options.command) catch e {
    message = match e {
      Mistake(mistake) => mistake.message
      io.Error(error) => "{error.unquoted()}"
      translation.Incomplete(incomplete) => {
        for (lettering, problem) in incomplete.problems {
          io.print_error("comicflat: {problem.message(lettering)}")
        }

        return 2
      }
    }

    io.report(2, "comicflat: {system.unquoted_line(message)}")
  }
}
