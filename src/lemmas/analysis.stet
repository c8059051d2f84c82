part of analysis

spec data Split { parts: List<List<Finding>> }

// Whether the list is made of one part for each cell, in order.
spec fn Analysis.reports_all(self, cells: [Cell], parts: [List<Finding>], list: [Finding]) -> Bool {
  parts.size == cells.size
    and list == parts.flat_map(part => part)
    and every i, cell in cells { @reports(cell, parts[i]) }
}

spec fn Analysis.prints_all(
  self,
  cells: [Cell],
  stored: ByCell,
  layout: Layout,
  parts: [Text],
  csv: [u8],
) -> Bool {
  parts.size == cells.size
    and csv == parts.flat_map(part => part.bytes)
    and every i, cell in cells { @prints(cell, stored, layout, parts[i]) }
}

spec fn Analysis.reports(self, cell: Cell, list: [Finding]) -> Bool {
  opaque
  any work: Work { work.reports(cell, list, self) }
}

spec fn Analysis.prints(self, cell: Cell, stored: ByCell, layout: Layout, lines: Str) -> Bool {
  opaque
  any work: Work { work.prints(cell, stored, layout, lines, self) }
}

// What's worked out on the way to a cell's findings or heights. Only claims use this.
data Work { loops: Loops, made: List<Correction>, judged: Judged }

// The loops suit the cell, which is all that the claims of `find` and `assess` ask for.
spec fn Work.assesses(self, cell: Cell, analysis: Analysis) -> Bool {
  @loops.suit(analysis.network, cell.values)
    and @loops.suit(analysis.network, @judged.corrected)
    and corrections.apply(analysis.scale, cell.values, @made) returns _
    and @judged.corrected == corrections.apply(analysis.scale, cell.values, @made)
    and trust.assess(analysis.network, @loops, analysis.scale, @judged.corrected) returns _
    and @judged.standings
      == trust.assess(analysis.network, @loops, analysis.scale, @judged.corrected)
}

// Whether the cell's loops single out this correction, whoever stored it.
spec fn Work.finds(self, correction: Correction, cell: Cell, analysis: Analysis) -> Bool {
  corrections.find(analysis.network, @loops, analysis.scale, cell.values) returns _
    and corrections.find(analysis.network, @loops, analysis.scale, cell.values).has(correction)
}

spec fn Work.reports(self, cell: Cell, list: [Finding], analysis: Analysis) -> Bool {
  corrections.find(analysis.network, @loops, analysis.scale, cell.values) returns _
    and @made == corrections.find(analysis.network, @loops, analysis.scale, cell.values)
    and @assesses(cell, analysis)
    and are_findings(list, cell, @made, @judged.standings)
}

spec fn Work.prints(
  self,
  cell: Cell,
  stored: ByCell,
  layout: Layout,
  lines: Str,
  analysis: Analysis,
) -> Bool {
  @made == (stored.get((cell.row, cell.column)) else [])
    and (every each in @made { @finds(each, cell, analysis) })
    and @assesses(cell, analysis)
    and history.chain(analysis.network, @judged.corrected, @judged.standings) returns _
    and analysis.lays_out(
      history.chain(analysis.network, @judged.corrected, @judged.standings),
      cell,
      layout,
      lines,
    )
}

spec fn Analysis.lays_out(
  self,
  heights: [Height?],
  cell: Cell,
  layout: Layout,
  lines: Str,
) -> Bool {
  @lines(layout, cell, heights) returns _ and lines == @lines(layout, cell, heights)
}

spec fn are_findings(
  list: [Finding],
  cell: Cell,
  made: [Correction],
  standings: [Standing],
) -> Bool {
  every finding: Finding {
    is_called_for = match finding.verdict {
      :needs(steps) => made.has(Correction { grid: finding.grid, steps })
      :doubtful => standings.get(finding.grid) is some(:doubtful)
    }

    list.has(finding)
      == (finding.row == cell.row and finding.column == cell.column and is_called_for)
  }
}
