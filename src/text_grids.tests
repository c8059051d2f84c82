import ./samples { scale }

fn packed(text: Str) -> List<u8> {
  var reader = Reader()
  for line in text.lines() { reader.add_line(line) }
  reader.pack(scale, 8)
}

const first = "grid 2026-01-05 2026-01-17\n"
const second = "grid 2026-01-17 2026-01-29\n"

test "values are stored exactly, with the grids in order of their dates" {
  file = packed("# Pluit\n{second}-0.001 NaN\n\n{first}  2147483.647\t-12.5  # the coast\n")
  expect encoding.decode_tile(0, file.last_items(40)) == [2_147_483_647, -1, -12_500, none]
}

test "each mistake is reported with its line" {
  cases: List<(Text, Int, Problem)> = [
    ("", 1, :no_grid),
    ("1 2", 1, :no_grid),
    ("grid 2026-02-30 2026-03-05", 1, :no_grid),
    ("grid 2026-01-05 2026-01-05", 1, :bad_order),
    ("{first}1\n{first}1", 3, :repeated),
    ("{first}0.0001", 2, :bad_value),
    ("{first}-2147483.648", 2, :too_large),
    ("{first}1 2\n{second}3", 4, :wrong_width),
    ("{first}{second}1", 1, :no_rows),
    ("{first}1\n2\n{second}3", 4, :wrong_height),
  ]

  for (text, line, problem) in cases {
    _ = packed(text) catch mistake {
      expect mistake == Mistake { line, problem }
      continue
    }

    panic("this was accepted: {text}")
  }
}

fn mistake_in(text: Str) -> Mistake? {
  _ = packed(text) catch mistake { return mistake }
  none
}

test "a # that's part of a word makes it a bad value" {
  (text, line) = each(
    ("{first}#N/A -1\n-2 -3\n{second}#N/A -1.5\n-2 -3\n", 2),
    ("{first}-1 -2\n-3 -1.#IND  # from an older program\n", 3),
    ("# Two rows.\n{first}-1 -2\n-3 -4# resurveyed\n", 4),
  )
  expect mistake_in(text) == Mistake { line, problem: :bad_value }
}

test "a # that stands alone begins a comment, whatever follows it" {
  text = "#\n  # Track #47, where #N/A is now nan.\ngrid 2026-01-05 2026-01-17\t#\tfirst pass\n"
    + "-1.5 nan #\r\n#\r\n-2 -3 # was -1.#IND\n#"
  expect packed(text) == packed("{first}-1.5 nan\n-2 -3\n")
}

// The marks that may turn up in a line of a file, apart from those of numbers.
table Mark | text: Str {
  hash     | "#"
  space    | " "
  tab      | "\t"
  letter   | "x"
}

test "anything after a line's words is refused, unless it's white space or a comment" (
  marks: [Mark; 4],
  count: u8,
) {
  lines = "{first}-1.5\n-2\n{second}nan\n3\n\n".lines()
  added = marks[..1 + count % 4].map(mark => mark.text).join("")
  for at, line in lines {
    var altered = lines.map(each => copy each)
    altered[at] = line + added
    rest = added.replace("\t", " ") + " "
    is_apart = line.is_empty() or rest.starts_with(" ")
    if rest.is_blank() or (is_apart and rest.trim_start().starts_with("# ")) {
      expect packed(altered.join("\n")) == packed(lines.join("\n"))
    } else {
      expect mistake_in(altered.join("\n"))?.line == at + 1
    }
  }
}
