// What the loops say about a whole stack, and the report of it.
import ./analysis { Analysis, Findings }
import ./corrections { ByCell, Correction }
import ./header { Header }
import ./patches { Finding, Patch }
import ./reference { Reference }
import ./stack { Stack }
import ./trust { Standing }

pub type Survey {
  finder: patches.Finder = patches.Finder(),
  standing_counts: List<Int> = List.filled(Standing.all.size, 0),
  pub readonly reference: Reference?,
  pub readonly corrections: ByCell = Map(),
}

pub fn Survey.of(stack: Stack, reference: Reference?) -> Survey {
  claim before Stack.each_row(_, used, _, _) { used == reference }
  claim if succeeds { result.reference == reference }

  analysis = Analysis(stack.header)
  var survey = Survey { reference }
  stack.each_row(reference, cells => analysis.examine(cells), findings => survey.add(findings))
  survey
}

fn Survey.add(edit self, findings: Findings) {
  // It keeps exactly the corrections that were found, each under its own cell.
  claim adds_exactly(findings.list, old @corrections, @corrections)

  for i, count in findings.standing_counts { @standing_counts[i] += count }
  for i, finding in findings.list {
    invariant adds_exactly(findings.list[..i], old @corrections, @corrections)

    @finder.add(finding)
    if finding.verdict is :needs(steps) {
      edit in_cell = @corrections.get_or_insert((finding.row, finding.column), [])
      in_cell.push(Correction { grid: finding.grid, steps })
    }
  }
}

spec fn adds_exactly(list: [Finding], before: ByCell, after: ByCell) -> Bool {
  every finding: Finding {
    is_kept(finding, after)
      == (is_kept(finding, before) or (finding.verdict is :needs(_) and list.has(finding)))
  }
}

spec fn is_kept(finding: Finding, by_cell: ByCell) -> Bool {
  finding.verdict is :needs(steps)
    and by_cell.get((finding.row, finding.column)) is some(in_cell)
    and in_cell.has(Correction { grid: finding.grid, steps })
}

pub fn Survey.has_doubts(self) -> Bool { @standing_counts[Int(Standing.doubtful)] > 0 }

pub fn Survey.report(self, header: Header) -> Text {
  var text = "{header.grids.size.with_noun("grid")} over {header.dates().size.with_noun("date")}, "
  text.add("{header.rows.with_noun("row")} by {header.columns.with_noun("column")}\n")
  if @reference is some(reference) { text.add(describe_reference(reference, header)) }
  for patch in @finder.patches() { text.add(describe(patch, header)) }
  counts = Standing.all.map(each => "{@standing_counts[Int(each)].with_commas()} {each.name}")
  corrected = @corrections.map((_, in_cell) => in_cell.size).sum()
  text + "values after {corrected.with_noun("correction")}: {counts.join(", ")}\n"
}

fn describe_reference(reference: Reference, header: Header) -> Text {
  area = reference.area
  var text = "reference: {span("row", area.top, area.bottom())}, "
  text.add("{span("column", area.left, area.right())}\n")
  for i, grid in header.grids {
    if reference.offsets[i] is none {
      text.add("{grid.from} to {grid.to}: no value in the reference\n")
    }
  }

  text
}

fn describe(patch: Patch, header: Header) -> Text {
  grid = header.grids[patch.grid]
  place = "{span("row", patch.top, patch.bottom)}, {span("column", patch.left, patch.right)}"
  verdict: Text = match patch.verdict {
    :needs(steps) => "{steps.abs().with_noun("step")} too {if steps > 0 { "low" } else { "high" }}"
    :doubtful => "doubtful"
  }

  "{grid.from} to {grid.to}: {patch.cells.with_noun("cell")} in {place}: {verdict}\n"
}

fn span(noun: Str, first: Int, last: Int) -> Text {
  if first == last { "{noun} {first}" } else { "{noun}s {first}-{last}" }
}
