part of history

// Whether each of these legs that's trusted has been joined.
spec fn is_spread(legs: [Leg], heights: [Height?], standings: [Standing]) -> Bool {
  every leg in legs {
    if trusts(standings, leg.grid) { share_a_start(heights, leg.from, leg.to) }
  }
}

// Whether the search from `since` has only the waiting dates left to spread from.
spec fn are_spread_but(
  waiting: [Size],
  since: Int,
  heights: [Height?],
  network: Network,
  standings: [Standing],
) -> Bool {
  heights.size == network.legs_from.size
    and 0 <= since < heights.size
    and heights[since] is not none
    and (every date in waiting {
      date < heights.size and heights[date] is some(height) and height.since == since
    })
    and every date, legs in network.legs_from {
      if date < since or (heights[date] is not none and not waiting.has(date)) {
        is_spread(legs, heights, standings)
      }
    }
}

proof fn one_more_leg(
  base: Height,
  leg: Leg,
  height: Height,
  network: Network,
  values: [Change?],
  standings: [Standing],
) {
  require has_chain(base, leg.from, network, values, standings)
  require leg.follows(network.pairs), trusts(standings, leg.grid)
  require height.since == base.since, height.micrometers == base.micrometers + leg.rise(values)
  require height.is_checked == (base.is_checked and standings[leg.grid] == :confirmed)

  claim has_chain(height, leg.to, network, values, standings)

  prove every found: Chain {
    if found.gives(base, leg.from, network, values, standings) {
      has_chain(height, leg.to, network, values, standings)
    }
  } by {
    prove Chain { legs: found.legs + [leg] }.gives(height, leg.to, network, values, standings)
  }
}
