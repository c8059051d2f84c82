import cli
import io
import system
import ./analysis { Analysis }
import ./closure { Scale }
import ./encoding { Damage, Stored }
import ./header { Area, Extent, Header }
import ./layout { Form, Layout }
import ./millimeters { Millimeters }
import ./reference { Choice, Reference }
import ./stack { Stack, is_stack }
import ./survey { Survey }
import ./text_grids
import ./watched_file { WatchedFile }

// No command has any other way to change a file.
claim never uses files except [
  files.read,
  io.File.lock,
  io.save_new,
  Stack.open_to_correct,
  Stack.store,
  write_history,
]

claim never uses write_history except [history]

// What's read from a stack is used only if the file is found unchanged afterward.
claim never uses io.File.read_exact except [WatchedFile.read, is_stack]

// Checks a stack of ground movement grids around loops of dates, and chains the trustworthy ones
// into a history for each cell.
type Command =
  | pack(text: cli.FileOrDash, stack: cli.File, Pack)  // make a new stack from grids in text
  | check(stack: cli.File, Measure)  // list the patches that are wrong or in doubt
  | correct(stack: cli.File, Measure)  // list them, and store the corrections
  | history(stack: cli.File, History)  // write each cell's heights, or its rate, as CSV

Command is cli.Cli

data Pack {
  step: Millimeters,        // a patch can be wrong by a whole multiple of this
  tolerance: Millimeters?,  // how near to zero a loop has to total (default: a quarter of a step)
  tile: Extent = 32,        // the side of a tile
}

Pack is cli.Cli {
  step as "--step MM", tolerance as "--tolerance MM", tile as "--tile CELLS"
}

data Measure {
  // stable ground to measure from, as in 35-39,0-4, or none (default: the stored area)
  reference: Choice?,
}

Measure is cli.Cli { reference as "--reference ROWS,COLUMNS" }

data History {
  rates: Bool,     // write one line for each cell, with its rate in millimeters a year
  out: cli.File?,  // write to this file, and not to standard output
  row: Size?,      // with --column, write just this cell
  column: Size?,
} where (row is none) == (column is none), "--row and --column go together"

History is cli.Cli

// The command line asks for something that can't be done.
type Refusal { message: Text }

fn Pack.scale(self) -> Scale? {
  tolerance = @tolerance else @step.div(4, :down)
  Scale.of(try millimeters.to_change(@step), try millimeters.to_change(tolerance))
}

fn pack(text: Path?, path: Path, options: Pack) -> u8 {
  claim never uses files except [files.read, io.save_new]

  scale = options.scale() else fail Refusal {
    message: "the step has to be from 0.001 to 2147483.647 mm, and the tolerance from 0 to under half of it",
  }

  var reader = text_grids.Reader()
  io.reader_or_stdin(text).each_line(line => reader.add_line(line))
  io.save_new(path, reader.pack(scale, options.tile))
  0
}

fn last_cell(header: Header) -> Text {
  "the last cell is row {header.rows - 1}, column {header.columns - 1}"
}

fn reference_in(stack: Stack, chosen: Area?) -> Reference? {
  area = try chosen
  if not stack.header.covers(area) {
    fail Refusal { message: "--reference reaches outside the grids: {last_cell(stack.header)}" }
  }

  found = stack.measure(area)
  if found.offsets.all(offset => offset is none) {
    fail Refusal { message: "--reference has no value in any grid" }
  }

  found
}

fn check(path: Path, choice: Choice?) -> u8 {
  claim never uses files except [files.read, io.File.lock]

  stack = Stack.open(path)
  stored = stack.stored() else Stored {}
  stored_area = stored.reference?.area
  area = if choice is some(given) { given.area } else { stored_area }
  found = Survey.of(stack, reference_in(stack, area))
  is_up_to_date = stored.reference == found.reference and stored.corrections == found.corrections
  advice = if is_up_to_date {
    "nothing is left to store"
  } else if area != stored_area {
    "run correct with this --reference to store it"
  } else {
    "run correct to store the corrections"
  }

  io.write_stdout("{found.report(stack.header)}{advice}\n")
  if is_up_to_date and not found.has_doubts() { 0 } else { 1 }
}

fn correct(path: Path, choice: Choice?) -> u8 {
  claim never uses files except [files.read, io.open_to_write, io.File.lock, Stack.store]

  claim before Stack.store(_, _, _, _) { encoding.decode_tile never failed }
  claim before Stack.store(_, reference, by_cell, _) {
    last Survey.of returned survey
      and identical(by_cell, survey.corrections)
      and reference == survey.reference
  }

  // It stores the area that it's given. With none given, a stored one is used and left in place.
  claim before Stack.store(_, reference, _, keeps_area) {
    if choice is some(given) {
      reference?.area == given.area and not keeps_area
    } else {
      last Stack.stored_area returned area
        and reference?.area == area
        and keeps_area == (area is not none)
    }
  }

  claim if succeeds { Stack.store returned _ }

  stack = Stack.open_to_correct(path)
  area = if choice is some(given) { given.area } else { stack.stored_area() }
  found = Survey.of(stack, reference_in(stack, area))

  // An area that's given is written even if it seems to be stored, since its sync may have failed.
  stack.store(found.reference, found.corrections, keeps_area: choice is none and area is not none)
  io.write_stdout("{found.report(stack.header)}the corrections are stored\n")
  0
}

fn history(path: Path, options: History) -> u8 {
  claim never uses files except [files.read, io.File.lock, io.save_or_print]
  claim before io.save_or_print(target, _) {
    if target is some(name) {
      io.is_same_file(name, path) returned false and is_stack(name) returned false
    }
  }

  claim before write_history(_, used, _) {
    last Stack.stored returned sections
      and if sections is some(stored) {
        identical(used, stored)
      } else {
        used.reference is none and used.corrections.is_empty()
      }
  }

  if options.out is some(out) and io.is_same_file(out.path(), path) {
    fail Refusal { message: "--out is the stack itself" }
  }

  refuse_stack(options.out?.path())
  stack = Stack.open(path)
  stored = stack.stored()
  write_history(stack, stored else Stored {}, options)
  if stored is none {
    io.print_error("sinkstack: this stack hasn't been corrected, so wrong patches were left out")
  }

  0
}

fn write_history(stack: Stack, stored: Stored, options: History) {
  // The corrections are only used on values that are measured from their own reference.
  claim before Stack.cell(_, used, _, _) { used == stored.reference }
  claim before Stack.each_row(_, used, _, _) { used == stored.reference }

  out = options.out?.path()
  analysis = Analysis(stack.header)
  form = if options.rates { Form.rates } else { Form.heights }
  layout = Layout(stack.header, form)
  if (options.row, options.column) is (some(row), some(column)) {
    cell = stack.cell(stored.reference, row, column)
      else fail Refusal { message: last_cell(stack.header) }
    write_csv(
      out,
      add => add(form.heading + analysis.histories([cell], stored.corrections, layout)),
    )
  } else {
    // One cell takes the stored offsets on trust, since the area may be large.
    if stored.reference is some(reference) and stack.measure(reference.area) != reference {
      fail Damage.out_of_date
    }

    write_csv(out, add => {
      add(form.heading)
      stack.each_row(
        stored.reference,
        cells => analysis.histories(cells, stored.corrections, layout),
        csv => add(csv),
      )
    })
  }
}

fn write_csv<E>(out: Path?, fill: fn(fn([u8]) fails io.Error) fails E | io.Error) {
  io.save_or_print(out, add => {
    fill(add)

    // The file is only replaced after this, and `pack` may have taken its name in the meantime.
    refuse_stack(out)
  })
}

fn refuse_stack(out: Path?) {
  if out is some(path) and is_stack(path) { fail Refusal { message: "--out is a stack" } }
}

fn run(command: Command) -> u8 {
  // No command carries on past a damaged section.
  claim if succeeds { encoding.decode_header never failed }
  claim if succeeds { encoding.decode_tile never failed }
  claim if succeeds { encoding.decode_corrections never failed }
  claim if succeeds { encoding.decode_stored never failed }

  match command {
    :pack(text, stack, options) => pack(text.path(), stack.path(), options)
    :check(stack, options) => check(stack.path(), options.reference)
    :correct(stack, options) => correct(stack.path(), options.reference)
    :history(stack, options) => history(stack.path(), options)
  }
}

fn main() -> u8 {
  command = cli.read<Command>("sinkstack") catch e { return cli.report(e) }
  run(command) catch failure {
    message: Text = match failure {
      io.Error(e) => "{e}"
      Damage(damage) => "{damage}"
      text_grids.Mistake(mistake) => "line {mistake.line}: {mistake.problem.message}"
      Refusal(refusal) => refusal.message
    }

    io.report(2, "sinkstack: {system.unquoted_line(message)}")
  }
}
