// The command. Only this module reads or writes anything.
import cli
import io
import scan
import system
import ./art { Art, Episode, same_lettering }
import ./compare { Difference, Trial }
import ./flatten
import ./parse
import ./readback
import ./regions { agree_in }
import ./write

// Merges a comic's fixed layers ahead of time, and leaves a few steps for its lettering.
data Options { command: Command }

type Command =
  | flatten(episode: cli.File, out: cli.File)   // write the plates and the remaining steps to OUT
  | compare(first: cli.File, second: cli.File)  // compare two versions, with made-up lettering

Options is cli.Cli { command as "COMMAND" }

type Mistake { message: Text }

fn read_episode(file: cli.File) -> Episode {
  parse.episode(io.read_text(file.path())) catch scan.ParseError(e) {
    fail Mistake { message: "{file.path().display()}:{e.line}:{e.column}: {e.message}" }
  }
}

fn verdict(difference: Difference?) -> Text {
  size = compare.image_size
  match difference {
    none => "identical: every pixel, with {Trial.all.size} made-up {size}x{size} images for each lettering"
    some(:page_size) => "different: the pages aren't the same size"
    some(:pixel(point, trial, first, second)) => {
      colors = "{write.color(first)} against {write.color(second)}"
      "different: pixel {point.x} {point.y} with {trial.name} lettering is {colors}"
    }
  }
}

fn size_of(episode: Episode) -> Text {
  picture = Art.group(episode.layers)
  layers = picture.layer_count().with_noun("layer", "layers")
  "{layers}, with {picture.letterings().size.with_commas()} for lettering"
}

// Returns the text to save, and what a later run would read from it.
fn flattened_text(original: Episode) -> (Text, Episode) {
  claim result.1.page == original.page
  claim agree_in(:group(result.1.layers), :group(original.layers), original.page)
  claim same_lettering(:group(result.1.layers), :group(original.layers))

  steps = flatten.flatten(original)
  text = write.episode(steps)
  flat = parse.episode(text) catch e { panic("the flattened episode doesn't read back: {e}") }
  if not readback.episodes_match(flat, steps) {
    panic("the flattened episode reads back as other steps")
  }

  (text, flat)
}

fn flatten_file(file: cli.File, out: cli.File) -> u8 {
  // Nothing is saved over the episode, or before it has been compared with the episode.
  claim before io.save(_, _, _) {
    io.is_same_file returned false and compare.difference returned none
  }

  // What's saved reads back with the episode's pixels for any lettering, and all of its lettering.
  claim before io.save(_, bytes, _) {
    any read_episode(source) returned original {
      source == file and any parse.episode(text) returned saved {
        text.bytes == bytes
          and saved.page == original.page
          and agree_in(:group(saved.layers), :group(original.layers), original.page)
          and same_lettering(:group(saved.layers), :group(original.layers))
      }
    }
  }

  if io.is_same_file(file.path(), out.path()) {
    fail Mistake { message: "{out.path().display()} is the episode itself, so choose another name" }
  }

  original = read_episode(file)
  (text, flat) = flattened_text(original)
  difference = compare.difference(original, flat)
  if difference is not none {
    panic("flattening changed the picture. {verdict(difference)}")
  }

  io.save(out.path(), text)
  Console.print("before: {size_of(original)}")
  Console.print("after: {size_of(flat)}")
  Console.print(verdict(difference))
  0
}

fn compare_files(first: cli.File, second: cli.File) -> u8 {
  difference = compare.difference(read_episode(first), read_episode(second))
  Console.print(verdict(difference))
  if difference is none { 0 } else { 1 }
}

fn run(command: Command) -> u8 {
  match command {
    :flatten(episode, out) => flatten_file(episode, out)
    :compare(first, second) => compare_files(first, second)
  }
}

fn main() -> u8 {
  options = cli.read<Options>("comicflat") catch e { return cli.report(e) }
  run(options.command) catch e {
    message = match e {
      Mistake(mistake) => mistake.message
      io.Error(error) => "{error.unquoted()}"
    }

    io.report(2, "comicflat: {system.unquoted_line(message)}")
  }
}
