part of corrections

proof fn noise_adds_up(legs: [Leg], values: [Change?], ground: [Int], noise: Int) {
  require every leg in legs {
    (leg.rise(values) - true_change(ground, leg.from, leg.to)).abs() <= noise
  }

  require every i in 1..legs.size { legs[i - 1].to == legs[i].from }

  claim if legs.size > 0 {
    change = true_change(ground, legs[0].from, legs[legs.size - 1].to)
    (legs.sum(leg => leg.rise(values)) - change).abs() <= legs.size * noise
  }

  if legs.size > 1 { noise_adds_up(legs[..legs.size - 1], values, ground, noise) }
}

proof fn only_one_has_a_majority(
  network: Network,
  loops: Loops,
  scale: Scale,
  values: [Change?],
  wrong: Int,
) {
  require loops.are_sound(network)
  require every grid, detours in loops.detours {
    every detour in detours {
      grid == wrong
        or detour.crosses(wrong)
        or not closure.is_off_by_a_step(grid, detour, scale, values)
    }
  }

  claim every correction: Correction {
    if correction.grid != wrong and correction.grid < loops.detours.size {
      not correction.has_majority(loops, scale, values)
    }
  } by {
    one_detour_is_no_majority(correction, loops, scale, values, wrong)
  }
}

proof fn one_detour_is_no_majority(
  correction: Correction,
  loops: Loops,
  scale: Scale,
  values: [Change?],
  wrong: Int,
) {
  require correction.grid < loops.detours.size
  require uses_of(wrong, loops.detours[correction.grid]) <= 1
  require every detour in loops.detours[correction.grid] {
    detour.crosses(wrong) or not closure.is_off_by_a_step(correction.grid, detour, scale, values)
  }

  claim not correction.has_majority(loops, scale, values)
}

// What the open loops show when a correction is a cure.
spec fn Correction.is_sole_cause(
  self,
  open: [OpenLoop],
  loops: Loops,
  scale: Scale,
  values: [Change?],
) -> Bool {
  @has_majority(loops, scale, values)
    and @can_be_made(scale, values)
    and open.count(each => each.grid == @grid) >= 2
    and every each in open {
      each.crosses(@grid) and if each.grid == @grid { each.steps == @steps }
    }
}

proof fn cure_has_no_rival(
  cure: Correction,
  network: Network,
  loops: Loops,
  scale: Scale,
  values: [Change?],
  open: [OpenLoop],
) {
  require cure.is_cure(network, loops, scale, values)
  require every each in open { each.is_real(loops, scale, values) }
  require closure.are_listed(open, cure.grid, loops.detours[cure.grid], scale, values)

  claim cure.is_sole_cause(open, loops, scale, values)
  claim every detour in loops.detours[cure.grid] {
    scale.is_near(closure.total(cure.grid, detour, values), cure.steps)
  }

  claim every other: Correction {
    if other.has_majority(loops, scale, values) { other.grid == cure.grid }
  }

  cured = cure.made_to(scale, values)
  own = loops.detours[cure.grid]
  prove every grid, detours in loops.detours {
    every detour in detours {
      if not detour.crosses(cure.grid) {
        scale.is_near(
          closure.total(grid, detour, values),
          if grid == cure.grid { cure.steps } else { 0 },
        )
      }
    }
  } by {
    closure.unchanged_legs_add_up_alike(detour, cured, values)
    prove closure.closes(grid, detour, scale, cured)
  }

  prove every detour in own {
    scale.is_near(closure.total(cure.grid, detour, values), cure.steps)
  }

  only_one_has_a_majority(network, loops, scale, values, cure.grid)
}

// Whether these are all of one grid's open loops.
spec fn is_group(own: [OpenLoop], open: [OpenLoop]) -> Bool {
  own.size > 0
    and own.size == open.count(each => each.grid == own[0].grid)
    and every each in own { each.grid == own[0].grid and open.has(each) }
}

spec fn are_groups(by_grid: [List<OpenLoop>], open: [OpenLoop]) -> Bool {
  (every own in by_grid { is_group(own, open) })
    and (every each in open {
      any own in by_grid { own[0].grid == each.grid }
    })
    and every j in 0..by_grid.size {
      every i in 0..j { by_grid[i][0].grid < by_grid[j][0].grid }
    }
}

proof fn chunks_are_groups(open: [OpenLoop]) {
  decreases open.size
  claim if closure.are_in_order(open) { are_groups(open.chunks_by(each => each.grid), open) }

  if open.size == 0 or not closure.are_in_order(open) { return }
  by_grid = open.chunks_by(each => each.grid)
  (first, rest) = (open[..by_grid[0].size], open[by_grid[0].size..])
  later = rest.chunks_by(each => each.grid)
  chunks_are_groups(rest)

  // The loops are in order, so the first grid never comes up again.
  prove every each in rest { each.grid > open[0].grid }
  one_more_group(first, rest, later)
}

proof fn one_more_group(first: [OpenLoop], rest: [OpenLoop], later: [List<OpenLoop>]) {
  require first.size > 0, are_groups(later, rest)
  require every each in first { each.grid == first[0].grid }
  require every each in rest { each.grid > first[0].grid }

  claim are_groups([first] + later, first + rest)

  prove is_group(first, first + rest)
}
