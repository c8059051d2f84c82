part of corrections

proof fn noise_adds_up(legs: [Leg], measured: [Change?], ground: [Int], noise: Int) {
  require every leg in legs {
    (leg.rise(measured) - true_change(ground, leg.from, leg.to)).abs() <= noise
  }

  require every i in 1..legs.size { legs[i - 1].to == legs[i].from }

  claim if legs.size > 0 {
    change = true_change(ground, legs[0].from, legs[legs.size - 1].to)
    (legs.sum(leg => leg.rise(measured)) - change).abs() <= legs.size * noise
  }

  if legs.size > 1 {
    noise_adds_up(legs[..legs.size - 1], measured, ground, noise)
  }
}

proof fn only_one_has_a_majority(
  network: Network,
  loops: Loops,
  scale: Scale,
  measured: [Change?],
  wrong: Int,
) {
  require loops.are_sound(network)
  require every grid, detours in loops.detours {
    every detour in detours {
      grid == wrong
        or detour.crosses(wrong)
        or not closure.is_off_by_a_step(grid, detour, scale, measured)
    }
  }

  claim every correction: Correction {
    if correction.grid != wrong and correction.grid < loops.detours.size {
      not correction.has_majority(loops, scale, measured)
    }
  } by {
    one_detour_is_no_majority(correction, loops, scale, measured, wrong)
  }
}

proof fn one_detour_is_no_majority(
  correction: Correction,
  loops: Loops,
  scale: Scale,
  measured: [Change?],
  wrong: Int,
) {
  require correction.grid < loops.detours.size
  require uses_of(wrong, loops.detours[correction.grid]) <= 1
  require every detour in loops.detours[correction.grid] {
    detour.crosses(wrong) or not closure.is_off_by_a_step(correction.grid, detour, scale, measured)
  }

  claim not correction.has_majority(loops, scale, measured)
}
