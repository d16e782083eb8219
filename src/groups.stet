// Divides photographs into groups that are small enough to build, and that overlap.
import ./counts
import ./survey { Photo, Survey, all_from, is_from }

// The group isn't empty or too large, and its photographs are all from one recorded stage.
pub spec fn is_buildable(stages: [Text], group: Set<Photo>, max_size: Int) -> Bool {
  1 <= group.size <= max_size and every photo in group {
    photo < stages.size and all_from(stages, group, stages[photo])
  }
}

// Two groups have the same key if they're the very same group: they have the same photographs, in
// any order. The tool would make the same of both.
pub type GroupKey { photos: List<Photo> }

pub fn GroupKey.new(group: Set<Photo>) -> GroupKey { GroupKey { photos: group.keys().sorted() } }

// A group that's being gathered. Each addition is the photograph that overlaps the rest the most,
// which keeps the group compact.
pub type Group {
  pub readonly photos: Set<Photo> = Set(),
  // For each photograph next to the group, its total of matches with the group's photographs.
  pull: Map<Photo, Int> = Map(),
  pub readonly stages: ProofOnly<List<Text>>,
  pub readonly stage: ProofOnly<Text>,
}
  claim all_from(@stages, @photos, @stage)
  claim every photo, _ in @pull { is_from(@stages, photo, @stage) and not @photos.has(photo) }
  claim every method { @stages == old @stages and @stage == old @stage }

pub fn Group.around(site: Survey, seed: Photo) -> Group {
  proved require seed < site.size() and site.has_stage(seed)
  claim result.stages == site.stages and result.photos.size == 1 and result.photos.has(seed)

  var group = Group { stages: proof_only(site.stages), stage: proof_only(site.stages[seed]) }
  group.add(site, seed)
  group
}

fn Group.add(edit self, site: Survey, photo: Photo) {
  proved require @stages == site.stages and is_from(@stages, photo, @stage)
  proved require not @photos.has(photo)
  claim @photos.size == old @photos.size + 1 and @photos.has(photo)
  claim every other in old @photos { @photos.has(other) }

  @photos.add(photo)
  _ = @pull.swap_remove(photo)
  for overlap in site.overlaps_of(photo) {
    if @photos.has(overlap.other) { continue }
    edit total = @pull.get_or_insert(overlap.other, 0)
    total = total.checked_add(overlap.matches) else counts.overflow()
  }
}

// Adds eligible photographs until the group has `size`, or until none is next to it.
pub inline fn Group.grow_to(edit self, site: Survey, size: Int, is_eligible: fn(Photo) -> Bool) {
  proved require @stages == site.stages
  claim old @photos.size <= @photos.size <= max(size, old @photos.size)
  claim every photo in old @photos { @photos.has(photo) }

  while @photos.size < size {
    decreases size - @photos.size

    var best: Photo? = none, best_pull = 0
    for photo, pull in @pull {
      invariant if best is some(found) { @pull.has(found) }

      if pull > best_pull and is_eligible(photo) { (best, best_pull) = (photo, pull) }
    }

    @add(site, best else return)
  }
}

// Returns groups of at most `group_size`, which cover every photograph that overlaps another, but
// for those that earlier runs have placed in `models` or have `left_out`. Each group but the first
// of its area borrows `anchor_size` photographs from one model or earlier group, so the two pieces
// can be joined.
pub fn divide(
  site: Survey,
  group_size: Size,
  anchor_size: Size,
  models: [Set<Photo>] = [],
  left_out: Set<Photo> = Set(),
) -> List<Set<Photo>> {
  require anchor_size < group_size
  proved require every photo in left_out { photo < site.size() }
  proved require every model in models {
    every photo in model { photo < site.size() }
  }

  claim terminates
  claim every group in result { is_buildable(site.stages, group, group_size) }
  claim every photo in 0..site.size() {
    site.overlaps_of(photo).is_empty()
      or left_out.has(photo)
      or (any model in models { model.has(photo) })
      or any group in result { group.has(photo) }
  }

  var placed = Set<Photo>()
  for model in models {
    invariant every photo in placed {
      any holder in models { holder.has(photo) }
    }

    placed.add_all(model)
  }

  var groups = List<Set<Photo>>(), grouped = placed.union(left_out)
  spec earlier = grouped
  prove every photo in earlier {
    photo < site.size() and (left_out.has(photo) or any model in models { model.has(photo) })
  }

  for seed in 0..site.size() {
    invariant every group in groups { is_buildable(site.stages, group, group_size) }
    invariant every photo in grouped { is_covered(earlier, groups, photo) and photo < site.size() }

    is_beside_model = site.overlaps_of(seed).any(overlap => placed.has(overlap.other))
    if grouped.has(seed) or not is_beside_model { continue }
    model = models[largest_beside(site, models, seed) else continue]
    var group = Group.around(site, seed)
    group.grow_to(site, 1 + anchor_size, photo => model.has(photo))
    group.grow_to(site, group_size, photo => not grouped.has(photo))

    // If the new photographs lie between two models, this may spare a group to close the gap.
    size = min(group_size, group.photos.size + anchor_size)
    group.grow_to(site, size, photo => placed.has(photo) and not model.has(photo))
    grouped.add_all(group.photos)
    groups.push(group.photos)
  }

  var parent = 0
  for start in 0..site.size() {
    invariant every group in groups { is_buildable(site.stages, group, group_size) }
    invariant every photo in grouped { is_covered(earlier, groups, photo) and photo < site.size() }
    invariant every photo in 0..start { site.overlaps_of(photo).is_empty() or grouped.has(photo) }

    // Spreads outward, by surrounding each group in turn.
    while parent < groups.size {
      invariant every group in groups { is_buildable(site.stages, group, group_size) }
      invariant every photo in grouped { is_covered(earlier, groups, photo) }
      invariant every photo in 0..start { site.overlaps_of(photo).is_empty() or grouped.has(photo) }
      invariant every photo in grouped { photo < site.size() }
      invariant grouped.size <= site.size() by {
        pigeonhole_in_range(grouped.keys(), photo => photo, 0, site.size())
      }

      decreases (site.size() - grouped.size, groups.size - parent)

      seed = closest_neighbor(site, groups[parent], grouped) else {
        parent += 1
        continue
      }

      var group = Group.around(site, seed)
      group.grow_to(site, 1 + anchor_size, photo => groups[parent].has(photo))
      group.grow_to(site, group_size, photo => not grouped.has(photo))
      spec before = grouped
      grouped.add_all(group.photos)
      prove grouped.has(seed) and not before.has(seed)
      prove grouped.size > before.size by {
        pigeonhole(before.keys(), photo => photo, grouped.keys())
      }

      groups.push(group.photos)
    }

    if grouped.has(start) or site.overlaps_of(start).is_empty() { continue }
    var first = Group.around(site, start)
    first.grow_to(site, group_size, photo => not grouped.has(photo))

    // A new photograph can't be built alone, even if all of those around it were left out.
    if first.photos.size == 1 { first.grow_to(site, 1 + anchor_size, _ => true) }
    grouped.add_all(first.photos)
    groups.push(first.photos)
  }

  prove every photo in 0..site.size() {
    site.overlaps_of(photo).is_empty() or is_covered(earlier, groups, photo)
  }

  groups
}

spec fn is_covered(earlier: Set<Photo>, groups: [Set<Photo>], photo: Photo) -> Bool {
  earlier.has(photo) or any group in groups { group.has(photo) }
}

// Finds the largest model that has placed a neighbor of this photograph.
fn largest_beside(site: Survey, models: [Set<Photo>], photo: Photo) -> Size? {
  proved require photo < site.size()
  claim if result is some(at) { at < models.size and site.has_stage(photo) }

  var best: Size? = none, best_size = 0
  for at, model in models {
    if model.size > best_size and site.overlaps_of(photo).any(overlap => model.has(overlap.other)) {
      (best, best_size) = (at, model.size)
    }
  }

  best
}

// Returns the ungrouped photograph that has the strongest overlap with one of `group`.
fn closest_neighbor(site: Survey, group: Set<Photo>, grouped: Set<Photo>) -> Photo? {
  proved require every photo in group { photo < site.size() }
  claim if result is some(seed) {
    seed < site.size() and site.has_stage(seed) and not grouped.has(seed)
  }

  var best: Photo? = none, most_matches: u32 = 0
  for photo in group {
    for overlap in site.overlaps_of(photo) {
      if overlap.matches > most_matches and not grouped.has(overlap.other) {
        (best, most_matches) = (overlap.other, overlap.matches)
      }
    }
  }

  best
}
