// Divides photographs into groups that are small enough to build, and that overlap.
import ./survey { Photo, Survey }

// A group that's being gathered. Each addition is the photograph that overlaps the rest the most,
// which keeps the group compact.
pub type Group {
  pub readonly photos: Set<Photo> = Set(),
  // For each photograph next to the group, its total of matches with the group's photographs.
  pull: Map<Photo, Int> = Map(),
}

pub fn Group.around(site: Survey, seed: Photo) -> Group {
  var group = Group {}
  group.add(site, seed)
  group
}

fn Group.add(edit self, site: Survey, photo: Photo) {
  @photos.add(photo)
  _ = @pull.swap_remove(photo)
  for overlap in site.overlaps_of(photo) {
    if not @photos.has(overlap.other) { @pull.get_or_insert(overlap.other, 0) += overlap.matches }
  }
}

// Adds eligible photographs until the group has `size`, or until none is next to it.
pub fn Group.grow_to(edit self, site: Survey, size: Int, is_eligible: fn(Photo) -> Bool) {
  while @photos.size < size {
    var best: Photo? = none, best_pull = 0
    for photo, pull in @pull {
      if pull > best_pull and is_eligible(photo) { (best, best_pull) = (photo, pull) }
    }

    @add(site, best else return)
  }
}

// Returns groups of at most `group_size`, which cover every photograph that overlaps another. Each
// group but the first of its area borrows `anchor_size` photographs from one earlier group, so the
// two pieces can be joined.
pub fn divide(site: Survey, group_size: Size, anchor_size: Size) -> List<Set<Photo>> {
  require anchor_size < group_size

  var groups = List<Set<Photo>>(), grouped = Set<Photo>()
  for start in 0..site.size() {
    if grouped.has(start) or site.overlaps_of(start).is_empty() { continue }
    var first = Group.around(site, start)
    first.grow_to(site, group_size, _ => true)
    grouped.add_all(first.photos)
    groups.push(first.photos)

    // Spreads outward, by surrounding each group in turn.
    var parent = groups.size - 1
    while parent < groups.size {
      seed = closest_neighbor(site, groups[parent], grouped) else {
        parent += 1
        continue
      }

      var group = Group.around(site, seed)
      group.grow_to(site, 1 + anchor_size, photo => groups[parent].has(photo))
      group.grow_to(site, group_size, photo => not grouped.has(photo))
      grouped.add_all(group.photos)
      groups.push(group.photos)
    }
  }

  groups
}

// Returns the ungrouped photograph that has the strongest overlap with one of `group`.
fn closest_neighbor(site: Survey, group: Set<Photo>, grouped: Set<Photo>) -> Photo? {
  var best: Photo? = none, most_matches: u32 = 0
  for photo in group {
    for overlap in site.overlaps_of(photo) {
      if overlap.matches > most_matches and not grouped.has(overlap.other) {
        (best, most_matches) = (overlap.other, overlap.matches)
      }
    }
  }

  best
}
