// Soil looks alike, so a matcher lists some pairs of distant photographs. This leaves those out.
import graph
import ./survey { Photo }

// An overlap is ignored if a chain links its photographs, and each overlap of that chain has at
// least this many times its matches.
const chain_factor = 20

// Two photographs of one stage that overlap. `position` is the pair's place in the list.
pub data Pair { first: Photo, second: Photo, matches: u32, position: Size }

// No pair leads into the area or out of it.
spec fn is_cut_off(area: Set<Photo>, pairs: [Pair]) -> Bool {
  every pair in pairs { area.has(pair.first) == area.has(pair.second) }
}

// Returns the pairs that aren't ignored, by position.
pub fn leave_out(pairs: [Pair]) -> List<Pair> {
  claim every pair in result { pairs.has(pair) }

  // This never cuts off a photograph or an area.
  claim every area: Set<Photo> {
    if is_cut_off(area, result) { is_cut_off(area, pairs) }
  }

  var ranked = copy pairs
  ranked.sort_by_int(pair => -Int(pair.matches))

  // `chains` has the first `strong` pairs, which are those that far outmatch the one at hand.
  var kept = List<Pair>(), chains = graph.UnionFind.new(), strong = 0
  for at, pair in ranked {
    invariant every area: Set<Photo> {
      if is_cut_off(area, kept) { is_cut_off(area, ranked[..at]) and keeps_apart(chains, area) }
    }

    while strong < at and ranked[strong].matches >= chain_factor * Int(pair.matches) {
      invariant every area: Set<Photo> {
        if is_cut_off(area, kept) { keeps_apart(chains, area) }
      }

      _ = chains.union(ranked[strong].first, ranked[strong].second)
      strong += 1
    }

    if chains.find(pair.first) != chains.find(pair.second) { kept.push(pair) }
  }

  kept.sort_by_int(pair => pair.position)
  kept
}

// No chain leads into the area or out of it.
spec fn keeps_apart(chains: graph.UnionFind, area: Set<Photo>) -> Bool {
  every a: Photo, b: Photo {
    if chains.smallest_in_set(a) == chains.smallest_in_set(b) { area.has(a) == area.has(b) }
  }
}
