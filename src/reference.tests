fn area_in(text: Str) -> Area? { Choice.read(text)?.area }

expect Choice.read("none") == Choice { area: none }
expect area_in("35-39,0-3") == Area { top: 35, left: 0, rows: 5, columns: 4 }
expect area_in("3,0") == Area { top: 3, left: 0, rows: 1, columns: 1 }
expect area_in("3-3,00-0") == area_in("3,0")

test "a malformed or backward area isn't read" {
  part = each("", "2-1", "-1", "1-", "+1", "1-2-3", " 1", "1.0", "a", "none", "1,1", "9".repeat(20))
  expect Choice.read("{part},0") is none and Choice.read("0,{part}") is none
  expect Choice.read(each("", "3", "0-3", "None")) is none
}

test "an offset is subtracted, and a result that's too large is missing" {
  most = i32.max_value()
  area = Area { top: 0, left: 0, rows: 1, columns: 1 }
  measured: List<Change?> = [5, none, 5, most - 1, most, 1 - most, -most, most]
  offsets: List<Change?> = [7, 7, none, -1, -1, 1, 1, -most]
  expect values_from(Reference { area, offsets }, measured)
    == [-2, none, none, most, none, -most, none, none]
  expect values_from(none, measured) == measured
}
