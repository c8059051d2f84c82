// Runs the rules for one cell over a row of cells.
part lemmas/analysis

import time { DayNumber }
import ./closure { Scale }
import ./corrections { ByCell, Correction }
import ./encoding { Damage }
import ./header { Header }
import ./history { Height }
import ./loops { Loops }
import ./millimeters { Millimeters }
import ./network { Change, Network }
import ./patches { Finding }
import ./rate
import ./stack { Cell }
import ./trust { Standing }

// What the CSV says of each cell.
pub table Form | heading: Str {
  heights      | "row,column,date,since,height_mm,checked\n"
  rates        | "row,column,first,last,dates,mm_per_year,checked\n"
}

pub type Analysis {
  network: Network,
  complete: Loops,
  scale: Scale,
  dates: List<Text>,
  days: List<DayNumber>,
}
  claim @complete.are_sound(@network) and not @complete.has_value.has(false)

pub fn Analysis.new(header: Header) -> Analysis {
  claim result.network == header.network() and result.scale == header.scale
  claim result.dates == header.dates().map(date => "{date}")
  claim result.days == header.dates().map(date => date.day_number())

  network = header.network()
  Analysis {
    complete: Loops(network, List.filled(header.grids.size, true)),
    network,
    scale: header.scale,
    dates: header.dates().map(date => "{date}"),
    days: header.dates().map(date => date.day_number()),
  }
}

fn Analysis.each_cell<E>(self, cells: [Cell], visit: fn(Cell, Loops) fails E) {
  require every cell in cells { cell.values.size == @network.pairs.size }

  var loops = copy @complete
  for cell in cells {
    invariant loops.are_sound(@network)

    loops.refit(@network, @complete, cell.values.map(value => value is not none))
    prove loops.suit(@network, cell.values)
    visit(cell, loops)
  }
}

pub data Findings {
  list: List<Finding> = [],
  standing_counts: List<Int> = List.filled(Standing.all.size, 0),
}

// Finds the values to correct, and those that would still be in doubt afterward.
pub fn Analysis.examine(self, cells: [Cell]) -> Findings {
  claim any split: Split { @reports_all(cells, split.parts, result.list) }

  var findings = Findings {}
  spec var parts: List<List<Finding>> = []
  @each_cell(cells, (cell, loops) => {
    invariant parts.size <= cells.size and @reports_all(cells[..parts.size], parts, findings.list)

    made = corrections.find(@network, loops, @scale, cell.values)
    corrected = corrections.apply(@scale, cell.values, made)
    standings = trust.assess(@network, loops, @scale, corrected)
    for standing in standings { findings.standing_counts[Int(standing)] += 1 }
    list = findings_in(cell, made, standings)
    prove Work { loops, made, corrected, standings }.reports(cell, list, self)
    prove @reports(cell, list) and cell == cells[parts.size]
    spec parts = parts + [list]
    findings.list.append(list)
  })

  prove @reports_all(cells, Split { parts }.parts, findings.list)
  findings
}

fn findings_in(cell: Cell, made: [Correction], standings: [Standing]) -> List<Finding> {
  claim are_findings(result, cell, made, standings)

  (row, column) = (cell.row, cell.column)
  var list = made.map(each => Finding { row, column, grid: each.grid, verdict: :needs(each.steps) })
  for grid, standing in standings {
    if standing == :doubtful { list.push(Finding { row, column, grid, verdict: :doubtful }) }
  }

  list
}

// Returns the lines of CSV for each cell.
pub fn Analysis.histories(self, cells: [Cell], stored: ByCell, form: Form) -> Text {
  claim if succeeds {
    any parts: List<Text> { @prints_all(cells, stored, form, parts, result) }
  }

  var csv = ""
  spec var parts: List<Text> = []
  @each_cell(cells, (cell, loops) => {
    invariant parts.size <= cells.size
      and @prints_all(cells[..parts.size], stored, form, parts, csv)

    made = stored.get((cell.row, cell.column)) else []
    if not made.is_empty() {
      // Another version of the program may have stored them, by rules that allowed a guess.
      found = corrections.find(@network, loops, @scale, cell.values)
      if not made.all(each => found.has(each)) { fail Damage.out_of_date }
    }

    corrected = corrections.apply(@scale, cell.values, made)
    standings = trust.assess(@network, loops, @scale, corrected)
    lines = @lines(form, cell, history.chain(@network, corrected, standings))
    prove Work { loops, made, corrected, standings }.prints(cell, stored, form, lines, self)
    prove @prints(cell, stored, form, lines) and cell == cells[parts.size]
    spec parts = parts + [lines]
    csv.add(lines)
  })

  prove @prints_all(cells, stored, form, parts, csv)
  csv
}

fn Analysis.lines(self, form: Form, cell: Cell, heights: [Height?]) -> Text {
  match form {
    :heights => @height_lines(cell, heights)
    :rates => @rate_line(cell, heights)
  }
}

fn Analysis.height_lines(self, cell: Cell, heights: [Height?]) -> Text {
  var csv = ""
  for date, entry in heights {
    csv.add("{cell.row},{cell.column},{@dates[date]},")
    if entry is some(height) {
      checked = if height.is_checked { "yes" } else { "no" }
      csv.add("{@dates[height.since]},{Millimeters.units(height.micrometers)},{checked}\n")
    } else {
      csv.add(",,\n")
    }
  }

  csv
}

fn Analysis.rate_line(self, cell: Cell, heights: [Height?]) -> Text {
  found = rate.fit(@days, heights) else return "{cell.row},{cell.column},,,,,\n"
  dates = "{@dates[found.first]},{@dates[found.last]},{found.date_count}"
  checked = if found.is_checked { "yes" } else { "no" }
  "{cell.row},{cell.column},{dates},{Millimeters.units(found.micrometers_a_year)},{checked}\n"
}
