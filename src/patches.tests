// In a picture, a digit is a cell that needs that many steps.
fn patches_in(picture: [Str]) -> List<Text> {
  var finder = Finder()
  for row, line in picture {
    for column, mark in line.bytes {
      steps = mark.to_digit(10) else continue
      finder.add(Finding { row, column, grid: 0, verdict: :needs(steps) })
    }
  }

  finder.patches().map(each => "{each.cells} in {each.top}-{each.bottom}, {each.left}-{each.right}")
}

test "arms that meet lower down are one patch" {
  expect patches_in(["..1.1", "1.1.1", "11111"]) == ["10 in 0-2, 0-4"]
}

test "cells that touch at a corner, or across an empty row, are separate patches" {
  expect patches_in(["1.", ".1", "..", ".1"]) == ["1 in 0-0, 0-0", "1 in 1-1, 1-1", "1 in 3-3, 1-1"]
}

test "neighbors that need different steps are separate patches" {
  expect patches_in(["112", "122"]) == ["3 in 0-1, 0-1", "3 in 0-1, 1-2"]
}

test "each grid has its own patches" {
  var finder = Finder()
  for column, grid in [1, 0] {
    finder.add(Finding { row: 0, column, grid, verdict: :doubtful })
  }

  expect finder.patches().map(patch => (patch.grid, patch.left)) == [(0, 1), (1, 0)]
}
