// Runs the rules over a row of cells, to give either their findings or their lines of CSV.
part lemmas/analysis

import time { DayNumber }
import ./closure { Scale }
import ./corrections { ByCell, Correction }
import ./encoding { Damage }
import ./header { Header }
import ./history { Height }
import ./layout { Layout }
import ./loops { Loops }
import ./network { Change, Network }
import ./patches { Finding }
import ./rate
import ./stack { Cell }
import ./trust { Standing }

pub type Analysis {
  network: Network,
  complete: Loops,  // those of a cell with no gaps
  scale: Scale,
  days: List<DayNumber>,  // each date, for fitting rates
}
  claim @complete.are_sound(@network) and not @complete.has_value.has(false)

pub fn Analysis.new(header: Header) -> Analysis {
  claim result.network == header.network() and result.scale == header.scale
  claim result.days == header.dates().map(date => date.day_number())

  network = header.network()
  Analysis {
    complete: Loops(network, List.filled(header.grids.size, true)),
    network,
    scale: header.scale,
    days: header.dates().map(date => date.day_number()),
  }
}

fn Analysis.each_cell<E>(self, cells: [Cell], visit: fn(Cell, Loops) fails E) {
  require every cell in cells { cell.values.size == @network.pairs.size }

  var loops = copy @complete
  for cell in cells {
    invariant loops.are_sound(@network)

    loops.refit(@network, @complete, cell.values.map(value => value is not none))
    prove loops.suit(@network, cell.values)
    visit(cell, loops)
  }
}

fn Analysis.corrections_for(self, cell: Cell, loops: Loops) -> List<Correction> {
  corrections.find(@network, loops, @scale, cell.values)
}

// A cell's values after some corrections, and the standing of each.
data Judged { corrected: List<Change?>, standings: List<Standing> }

fn Analysis.judge(self, cell: Cell, loops: Loops, made: [Correction]) -> Judged {
  corrected = corrections.apply(@scale, cell.values, made)
  Judged { standings: trust.assess(@network, loops, @scale, corrected), corrected }
}

pub data Findings {
  list: List<Finding> = [],
  standing_counts: List<Int> = List.filled(Standing.all.size, 0),
}

// Finds the values to correct, and those that would still be in doubt afterward.
pub fn Analysis.examine(self, cells: [Cell]) -> Findings {
  claim any split: Split { @reports_all(cells, split.parts, result.list) }

  var findings = Findings {}
  spec var parts: List<List<Finding>> = []
  @each_cell(cells, (cell, loops) => {
    invariant parts.size <= cells.size and @reports_all(cells[..parts.size], parts, findings.list)

    made = @corrections_for(cell, loops)
    judged = @judge(cell, loops, made)
    for standing in judged.standings { findings.standing_counts[Int(standing)] += 1 }
    list = findings_in(cell, made, judged.standings)
    prove Work { loops, made, judged }.reports(cell, list, self)
    prove @reports(cell, list) and cell == cells[parts.size]
    spec parts = parts + [list]
    findings.list.append(list)
  })

  prove @reports_all(cells, Split { parts }.parts, findings.list)
  findings
}

fn findings_in(cell: Cell, made: [Correction], standings: [Standing]) -> List<Finding> {
  claim are_findings(result, cell, made, standings)

  (row, column) = (cell.row, cell.column)
  var list = made.map(each => Finding { row, column, grid: each.grid, verdict: :needs(each.steps) })
  for grid, standing in standings {
    if standing == :doubtful { list.push(Finding { row, column, grid, verdict: :doubtful }) }
  }

  list
}

// Returns the lines of CSV for each cell.
pub fn Analysis.histories(self, cells: [Cell], stored: ByCell, layout: Layout) -> Text {
  claim if succeeds {
    any parts: List<Text> { @prints_all(cells, stored, layout, parts, result) }
  }

  var csv = ""
  spec var parts: List<Text> = []
  @each_cell(cells, (cell, loops) => {
    invariant parts.size <= cells.size
      and @prints_all(cells[..parts.size], stored, layout, parts, csv)

    made = stored.get((cell.row, cell.column)) else []
    if not made.is_empty() {
      // Another version of the program may have stored them, by rules that allowed a guess.
      found = @corrections_for(cell, loops)
      if not made.all(each => found.has(each)) { fail Damage.out_of_date }
    }

    judged = @judge(cell, loops, made)
    lines = @lines(layout, cell, history.chain(@network, judged.corrected, judged.standings))
    prove Work { loops, made, judged }.prints(cell, stored, layout, lines, self)
    prove @prints(cell, stored, layout, lines) and cell == cells[parts.size]
    spec parts = parts + [lines]
    csv.add(lines)
  })

  prove @prints_all(cells, stored, layout, parts, csv)
  csv
}

fn Analysis.lines(self, layout: Layout, cell: Cell, heights: [Height?]) -> Text {
  match layout.form {
    :heights => layout.height_lines(cell, heights)
    :rates => layout.rate_line(cell, rate.fit(@days, heights))
  }
}
