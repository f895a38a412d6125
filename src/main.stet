// The command. Only this module reads or writes anything.
import cli
import io
import scan
import system
import ./art { Art, Episode }
import ./compare { Difference, Trial }
import ./flatten
import ./parse
import ./write

// Merges a comic's fixed layers ahead of time, and leaves a few steps for its lettering.
data Options { command: Command }

type Command =
  | flatten(episode: cli.File, out: cli.File)   // write the plates and the remaining steps to OUT
  | compare(first: cli.File, second: cli.File)  // compare two versions, with made-up lettering

Options is cli.Cli { command as "COMMAND" }

type Mistake { message: Text }

fn read_episode(file: cli.File) -> Episode {
  parse.episode(io.read_text(file.path())) catch scan.ParseError(e) {
    fail Mistake { message: "{file.path().display()}:{e.line}:{e.column}: {e.message}" }
  }
}

fn verdict(difference: Difference?) -> Text {
  size = compare.image_size
  match difference {
    none => "identical: every pixel, with {Trial.all.size} made-up {size}x{size} images for each lettering"
    some(:page_size) => "different: the pages aren't the same size"
    some(:pixel(point, trial, first, second)) => {
      colors = "{write.color(first)} against {write.color(second)}"
      "different: pixel {point.x} {point.y} with {trial.name} lettering is {colors}"
    }
  }
}

fn size_of(episode: Episode) -> Text {
  picture = Art.group(episode.layers)
  layers = picture.layer_count().with_noun("layer", "layers")
  "{layers}, with {picture.letterings().size.with_commas()} for lettering"
}

fn flatten_file(file: cli.File, out: cli.File) -> u8 {
  // Nothing is saved over the episode, or before it has been compared with the episode.
  claim before io.save(_, _, _) {
    io.is_same_file returned false and compare.difference returned none
  }

  if io.is_same_file(file.path(), out.path()) {
    fail Mistake { message: "{out.path().display()} is the episode itself, so choose another name" }
  }

  original = read_episode(file)
  text = write.episode(flatten.flatten(original))

  // Writing isn't proved, so what's compared is the text, as a later run would read it.
  flat = parse.episode(text) catch e { panic("the flattened episode doesn't read back: {e}") }
  difference = compare.difference(original, flat)
  if difference is not none {
    panic("flattening changed the picture. {verdict(difference)}")
  }

  io.save(out.path(), text)
  Console.print("before: {size_of(original)}")
  Console.print("after: {size_of(flat)}")
  Console.print(verdict(difference))
  0
}

fn compare_files(first: cli.File, second: cli.File) -> u8 {
  difference = compare.difference(read_episode(first), read_episode(second))
  Console.print(verdict(difference))
  if difference is none { 0 } else { 1 }
}

fn run(command: Command) -> u8 {
  match command {
    :flatten(episode, out) => flatten_file(episode, out)
    :compare(first, second) => compare_files(first, second)
  }
}

fn main() -> u8 {
  options = cli.read<Options>("comicflat") catch e { return cli.report(e) }
  run(options.command) catch e {
    message = match e {
      Mistake(mistake) => mistake.message
      io.Error(error) => "{error.unquoted()}"
    }

    io.report(2, "comicflat: {system.unquoted_line(message)}")
  }
}
