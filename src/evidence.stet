// Checks a verdict on one grid against the rest of its cell.
//
// Open loops that share no grid each hold a wrong one. If the verdict were mistaken, so would each
// route that agrees with it. If that makes more wrong grids than a known repair changes, then none
// of the simplest repairs disagrees with the verdict.
import ./closure { OpenLoop, Scale }
import ./loops { Detour, Loops }
import ./network { Change }

pub type Evidence {
  separate: List<OpenLoop>,  // No two of these share a grid.
  repair_size: Size,
}

// `to_change` has the grids that one repair of the cell would change.
pub fn Evidence.new(open: [OpenLoop], to_change: [Size]) -> Evidence {
  // Short loops that hold just one of those grids leave the most room for others.
  var candidates = open.filter(each => to_change.count(grid => each.has(grid)) == 1)
  candidates.sort_by_int(each => each.detour.legs.size)
  var separate = List<OpenLoop>()
  for each in candidates {
    if not separate.any(other => other.has(each.grid) or other.meets(each.detour)) {
      separate.push(each)
    }
  }

  Evidence { separate, repair_size: to_change.size }
}

// Whether every simplest repair adds this many steps to the grid, which may be none.
pub fn Evidence.settles(
  self,
  grid: Size,
  steps: Int,
  loops: Loops,
  scale: Scale,
  values: [Change?],
) -> Bool {
  elsewhere = @separate.count(each => not each.has(grid))
  itself = if steps == 0 { 1 } else { 0 }
  if elsewhere + itself > @repair_size { return true }  // Most grids need no more than that.
  agreeing = loops.detours[grid].count(detour => {
    @separate.all(each => each.has(grid) or not each.meets(detour))
      and scale.steps_in(closure.misclosure(grid, detour, values)) == steps
  })

  elsewhere + itself + agreeing > @repair_size
}
