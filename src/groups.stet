// Divides photographs into groups that are small enough to build, and that overlap.
import ./counts
import ./survey { Photo, Survey, all_from, is_from }

// The group isn't empty or too large, and its photographs are all from one recorded stage.
pub spec fn is_buildable(stages: [Text], group: Set<Photo>, max_size: Int) -> Bool {
  1 <= group.size <= max_size and every photo in group {
    photo < stages.size and all_from(stages, group, stages[photo])
  }
}

// A group that's being gathered. Each addition is the photograph that overlaps the rest the most,
// which keeps the group compact.
pub type Group {
  pub readonly photos: Set<Photo> = Set(),
  // For each photograph next to the group, its total of matches with the group's photographs.
  pull: Map<Photo, Int> = Map(),
  pub readonly stages: ProofOnly<List<Text>>,
  pub readonly stage: ProofOnly<Text>,
}
  claim all_from(@stages, @photos, @stage)
  claim every photo, _ in @pull { is_from(@stages, photo, @stage) and not @photos.has(photo) }
  claim every method { @stages == old @stages and @stage == old @stage }

pub fn Group.around(site: Survey, seed: Photo) -> Group {
  proved require seed < site.size() and site.has_stage(seed)
  claim result.stages == site.stages and result.photos.size == 1 and result.photos.has(seed)

  var group = Group { stages: proof_only(site.stages), stage: proof_only(site.stages[seed]) }
  group.add(site, seed)
  group
}

fn Group.add(edit self, site: Survey, photo: Photo) {
  proved require @stages == site.stages and is_from(@stages, photo, @stage)
  proved require not @photos.has(photo)
  claim @photos.size == old @photos.size + 1 and @photos.has(photo)
  claim every other in old @photos { @photos.has(other) }

  @photos.add(photo)
  _ = @pull.swap_remove(photo)
  for overlap in site.overlaps_of(photo) {
    if @photos.has(overlap.other) { continue }
    edit total = @pull.get_or_insert(overlap.other, 0)
    total = total.checked_add(overlap.matches) else counts.overflow()
  }
}

// Adds eligible photographs until the group has `size`, or until none is next to it.
pub inline fn Group.grow_to(edit self, site: Survey, size: Int, is_eligible: fn(Photo) -> Bool) {
  proved require @stages == site.stages
  claim old @photos.size <= @photos.size <= max(size, old @photos.size)
  claim every photo in old @photos { @photos.has(photo) }

  while @photos.size < size {
    decreases size - @photos.size

    var best: Photo? = none, best_pull = 0
    for photo, pull in @pull {
      invariant if best is some(found) { @pull.has(found) }

      if pull > best_pull and is_eligible(photo) { (best, best_pull) = (photo, pull) }
    }

    @add(site, best else return)
  }
}

// Returns groups of at most `group_size`, which cover every photograph that overlaps another. Each
// group but the first of its area borrows `anchor_size` photographs from one earlier group, so the
// two pieces can be joined.
pub fn divide(site: Survey, group_size: Size, anchor_size: Size) -> List<Set<Photo>> {
  require anchor_size < group_size
  claim terminates
  claim every group in result { is_buildable(site.stages, group, group_size) }
  claim every photo in 0..site.size() {
    site.overlaps_of(photo).is_empty() or any group in result { group.has(photo) }
  }

  var groups = List<Set<Photo>>(), grouped = Set<Photo>()
  for start in 0..site.size() {
    invariant every group in groups { is_buildable(site.stages, group, group_size) }
    invariant every photo in grouped {
      any group in groups { group.has(photo) }
    }

    invariant every photo in 0..start { site.overlaps_of(photo).is_empty() or grouped.has(photo) }

    if grouped.has(start) or site.overlaps_of(start).is_empty() { continue }
    var first = Group.around(site, start)
    first.grow_to(site, group_size, _ => true)
    grouped.add_all(first.photos)
    groups.push(first.photos)

    // Spreads outward, by surrounding each group in turn.
    var parent = groups.size - 1
    while parent < groups.size {
      invariant every group in groups { is_buildable(site.stages, group, group_size) }
      invariant every photo in grouped {
        any group in groups { group.has(photo) }
      }

      invariant every photo in 0..=start {
        site.overlaps_of(photo).is_empty() or grouped.has(photo)
      }

      invariant every photo in grouped { photo < site.size() }
      invariant grouped.size <= site.size() by {
        pigeonhole_in_range(grouped.keys(), photo => photo, 0, site.size())
      }

      decreases (site.size() - grouped.size, groups.size - parent)

      seed = closest_neighbor(site, groups[parent], grouped) else {
        parent += 1
        continue
      }

      var group = Group.around(site, seed)
      group.grow_to(site, 1 + anchor_size, photo => groups[parent].has(photo))
      group.grow_to(site, group_size, photo => not grouped.has(photo))
      spec before = grouped
      grouped.add_all(group.photos)
      prove grouped.has(seed) and not before.has(seed)
      prove grouped.size > before.size by {
        pigeonhole(before.keys(), photo => photo, grouped.keys())
      }

      groups.push(group.photos)
    }
  }

  groups
}

// Returns the ungrouped photograph that has the strongest overlap with one of `group`.
fn closest_neighbor(site: Survey, group: Set<Photo>, grouped: Set<Photo>) -> Photo? {
  proved require every photo in group { photo < site.size() }
  claim if result is some(seed) {
    seed < site.size() and site.has_stage(seed) and not grouped.has(seed)
  }

  var best: Photo? = none, most_matches: u32 = 0
  for photo in group {
    for overlap in site.overlaps_of(photo) {
      if overlap.matches > most_matches and not grouped.has(overlap.other) {
        (best, most_matches) = (overlap.other, overlap.matches)
      }
    }
  }

  best
}
