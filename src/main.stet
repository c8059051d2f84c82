import cli
import io
import system
import ./closure { Scale }
import ./header { Extent }
import ./millimeters { Millimeters }
import ./text_grids

// Checks a stack of ground movement grids around loops of dates, and chains the trustworthy ones
// into a history for each cell.
type Command =
  | pack(text: cli.FileOrDash, stack: cli.File, Pack)  // make a new stack from grids in text

Command is cli.Cli

data Pack {
  step: Millimeters,        // a patch can be wrong by a whole multiple of this
  tolerance: Millimeters?,  // how near to zero a loop has to total (default: a quarter of a step)
  tile: Extent = 32,        // the side of a tile
}

Pack is cli.Cli {
  step as "--step MM", tolerance as "--tolerance MM", tile as "--tile CELLS"
}

// The command line asks for something that can't be done.
type Refusal { message: Text }

fn Pack.scale(self) -> Scale? {
  tolerance = @tolerance else @step.div(4, :down)
  Scale.of(try millimeters.to_change(@step), try millimeters.to_change(tolerance))
}

fn pack(text: Path?, stack: Path, options: Pack) -> u8 {
  scale = options.scale() else fail Refusal {
    message: "the step has to be from 0.001 to 2147483.647 mm, and the tolerance from 0 to under half of it",
  }

  var reader = text_grids.Reader()
  io.reader_or_stdin(text).each_line(line => reader.add_line(line))
  io.save_new(stack, reader.pack(scale, options.tile))
  0
}

fn run(command: Command) -> u8 {
  match command {
    :pack(text, stack, options) => pack(text.path(), stack.path(), options)
  }
}

fn main() -> u8 {
  command = cli.read<Command>("sinkstack") catch e { return cli.report(e) }
  run(command) catch failure {
    message: Text = match failure {
      io.Error(e) => "{e}"
      text_grids.Mistake(mistake) => "line {mistake.line}: {mistake.problem.message}"
      Refusal(refusal) => refusal.message
    }

    io.report(2, "sinkstack: {system.unquoted_line(message)}")
  }
}
