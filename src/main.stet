// The command. Only this module reads or writes anything.
import cli
import io
import scan
import system
import ./art { Episode }
import ./compare { Difference, Trial }
import ./parse
import ./write

// Merges a comic's fixed layers ahead of time, and leaves a few steps for its lettering.
data Options { command: Command }

type Command =
  | compare(first: cli.File, second: cli.File)  // compare two versions, with made-up lettering

Options is cli.Cli { command as "COMMAND" }

type Mistake { message: Text }

fn read_episode(file: cli.File) -> Episode {
  parse.episode(io.read_text(file.path())) catch scan.ParseError(e) {
    fail Mistake { message: "{file.path().display()}:{e.line}:{e.column}: {e.message}" }
  }
}

fn verdict(difference: Difference?) -> Text {
  size = compare.image_size
  match difference {
    none => "identical: every pixel, with {Trial.all.size} made-up {size}x{size} images for each lettering"
    some(:page_size) => "different: the pages aren't the same size"
    some(:pixel(point, trial, first, second)) => {
      colors = "{write.color(first)} against {write.color(second)}"
      "different: pixel {point.x} {point.y} with {trial.name} lettering is {colors}"
    }
  }
}

fn compare_files(first: cli.File, second: cli.File) -> u8 {
  difference = compare.difference(read_episode(first), read_episode(second))
  Console.print(verdict(difference))
  if difference is none { 0 } else { 1 }
}

fn run(command: Command) -> u8 {
  match command {
    :compare(first, second) => compare_files(first, second)
  }
}

fn main() -> u8 {
  options = cli.read<Options>("comicflat") catch e { return cli.report(e) }
  run(options.command) catch e {
    message = match e {
      Mistake(mistake) => mistake.message
      io.Error(error) => "{error.unquoted()}"
    }

    io.report(2, "comicflat: {system.unquoted_line(message)}")
  }
}
