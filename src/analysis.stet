// Runs the rules for one cell over a row of cells.
import ./closure { Scale }
import ./header { Header }
import ./history
import ./loops { Loops }
import ./millimeters { Millimeters }
import ./network { Network }
import ./stack { Cell }
import ./trust

pub const csv_heading = "row,column,date,since,height_mm,checked\n"

pub type Analysis { network: Network, scale: Scale, dates: List<Text> }

pub fn Analysis.new(header: Header) -> Analysis {
  Analysis {
    network: header.network(),
    scale: header.scale,
    dates: header.dates().map(date => "{date}"),
  }
}

fn Analysis.each_cell(self, cells: [Cell], visit: fn(Cell, Loops)) {
  for cell in cells {
    visit(cell, Loops(@network, cell.measured.map(value => value is not none)))
  }
}

// Returns a line of CSV for each cell and date.
pub fn Analysis.histories(self, cells: [Cell]) -> Text {
  var csv = ""
  @each_cell(cells, (cell, loops) => {
    values = cell.measured
    for date, entry in history.chain(@network, values, trust.assess(loops, @scale, values)) {
      csv.add("{cell.row},{cell.column},{@dates[date]},")
      if entry is some(height) {
        checked = if height.is_checked { "yes" } else { "no" }
        csv.add("{@dates[height.since]},{Millimeters.units(height.micrometers)},{checked}\n")
      } else {
        csv.add(",,\n")
      }
    }
  })

  csv
}
