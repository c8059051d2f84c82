// Lays out the two kinds of CSV that `history` writes.
import ./header { Header }
import ./history { Height }
import ./millimeters { Millimeters }
import ./rate { Rate }
import ./stack { Cell }

// What the CSV says of each cell.
pub table Form | heading: Str {
  heights      | "row,column,date,since,height_mm,checked\n"
  rates        | "row,column,first,last,dates,mm_per_year,checked\n"
}

pub type Layout {
  pub readonly form: Form,
  dates: List<Text>,  // formatted just once, since millions of lines may repeat them
}

pub fn Layout.new(header: Header, form: Form) -> Layout {
  claim result.form == form and result.dates == header.dates().map(date => "{date}")

  Layout { form, dates: header.dates().map(date => "{date}") }
}

pub fn Layout.height_lines(self, cell: Cell, heights: [Height?]) -> Text {
  var csv = ""
  for date, entry in heights {
    csv.add("{cell.row},{cell.column},{@dates[date]},")
    if entry is some(height) {
      checked = if height.is_checked { "yes" } else { "no" }
      csv.add("{@dates[height.since]},{Millimeters.units(height.micrometers)},{checked}\n")
    } else {
      csv.add(",,\n")
    }
  }

  csv
}

pub fn Layout.rate_line(self, cell: Cell, fitted: Rate?) -> Text {
  found = fitted else return "{cell.row},{cell.column},,,,,\n"
  dates = "{@dates[found.first]},{@dates[found.last]},{found.date_count}"
  checked = if found.is_checked { "yes" } else { "no" }
  "{cell.row},{cell.column},{dates},{Millimeters.units(found.micrometers_a_year)},{checked}\n"
}
