// Runs the rules for one cell over a row of cells.
import ./closure { Scale }
import ./corrections { ByCell }
import ./encoding { Damage }
import ./header { Header }
import ./history
import ./loops { Loops }
import ./millimeters { Millimeters }
import ./network { Network }
import ./patches { Finding }
import ./stack { Cell }
import ./trust { Standing }

pub const csv_heading = "row,column,date,since,height_mm,checked\n"

pub type Analysis { network: Network, complete: Loops, scale: Scale, dates: List<Text> }

pub fn Analysis.new(header: Header) -> Analysis {
  network = header.network()
  Analysis {
    complete: Loops(network, List.filled(header.grids.size, true)),
    network,
    scale: header.scale,
    dates: header.dates().map(date => "{date}"),
  }
}

fn Analysis.each_cell<E>(self, cells: [Cell], visit: fn(Cell, Loops) fails E) {
  var loops = copy @complete
  for cell in cells {
    loops.refit(@network, @complete, cell.measured.map(value => value is not none))
    visit(cell, loops)
  }
}

pub data Findings {
  list: List<Finding> = [],
  standing_counts: List<Int> = List.filled(Standing.all.size, 0),
}

// Finds the values to correct, and those that would still be in doubt afterward.
pub fn Analysis.examine(self, cells: [Cell]) -> Findings {
  var findings = Findings {}
  @each_cell(cells, (cell, loops) => {
    (row, column) = (cell.row, cell.column)
    found = corrections.find(@network, loops, @scale, cell.measured)
    for each in found {
      findings.list.push(Finding { row, column, grid: each.grid, verdict: :needs(each.steps) })
    }

    values = corrections.apply(@scale, cell.measured, found)
    for grid, standing in trust.assess(@network, loops, @scale, values) {
      findings.standing_counts[Int(standing)] += 1
      if standing == :doubtful {
        findings.list.push(Finding { row, column, grid, verdict: :doubtful })
      }
    }
  })

  findings
}

// Returns a line of CSV for each cell and date.
pub fn Analysis.histories(self, cells: [Cell], stored: ByCell) -> Text {
  var csv = ""
  @each_cell(cells, (cell, loops) => {
    own = stored.get((cell.row, cell.column)) else []
    if not own.all(each => each.fits(@scale, cell.measured)) { fail Damage.corrections }
    values = corrections.apply(@scale, cell.measured, own)
    for date, entry in history.chain(
      @network,
      values,
      trust.assess(@network, loops, @scale, values),
    ) {
      csv.add("{cell.row},{cell.column},{@dates[date]},")
      if entry is some(height) {
        checked = if height.is_checked { "yes" } else { "no" }
        csv.add("{@dates[height.since]},{Millimeters.units(height.micrometers)},{checked}\n")
      } else {
        csv.add(",,\n")
      }
    }
  })

  csv
}
