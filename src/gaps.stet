// A new run's groups are cut so that each can be joined to another. A resumed run's may not be,
// where new photographs meet a second model, or where the group between two models is forgotten.
// This makes a group across each such gap, which uses no retry.
import ./groups { Group, is_buildable }
import ./ledger { Id }
import ./policy { Policy }
import ./survey { Photo, Survey }

// What the models and groups would become if every build and join worked.
type Areas { min_shared: Size, photo_count: ProofOnly<Size>, sets: List<Set<Photo>> = [] }
  claim every area in @sets {
    every photo in area { photo < @photo_count }
  }

  claim every method { @photo_count == old @photo_count }

// The two share enough to be joined, or one has all of the other.
fn Areas.would_merge(self, a: Set<Photo>, b: Set<Photo>) -> Bool {
  (smaller, larger) = if a.size <= b.size { (a, b) } else { (b, a) }
  smaller.count(photo => larger.has(photo)) >= min(@min_shared, smaller.size)
}

fn Areas.add(edit self, take photos: Set<Photo>) {
  proved require every photo in photos { photo < @photo_count }

  var merged = photos
  while @sets.find_where(area => @would_merge(area, merged)) is some(at) {
    decreases @sets.size

    var other = @sets.swap_remove(at)
    if other.size > merged.size { swap(edit other, edit merged) }
    merged.add_all(other)
  }

  @sets.push(merged)
}

// `seed` is just outside an area, and overlaps `neighbor`, which is in it.
data Edge { seed: Photo, neighbor: Photo }

fn Areas.edges(self, site: Survey) -> List<Edge> {
  proved require @photo_count == site.size()
  claim every edge in result { edge.seed < site.size() and site.has_stage(edge.seed) }

  var edges = List<Edge>()
  for area in @sets {
    var seeds = Set<Photo>()
    for neighbor in area {
      for overlap in site.overlaps_of(neighbor) {
        seed = overlap.other
        if not area.has(seed) and seeds.add(seed) { edges.push(Edge { seed, neighbor }) }
      }
    }
  }

  edges
}

// `parts` are the models and the groups that are planned, and `built` has the groups that earlier
// runs are remembered to have built, by job.
pub fn close(
  site: Survey,
  policy: Policy,
  parts: [Set<Photo>],
  built: Map<Id, Set<Photo>>,
) -> List<Set<Photo>> {
  proved require policy.is_workable()
  proved require every part in parts {
    every photo in part { photo < site.size() }
  }

  claim every group in result { is_buildable(site.stages, group, policy.group_size()) }

  var areas = Areas { min_shared: policy.min_shared, photo_count: proof_only(site.size()) }
  var made = List<Set<Photo>>()
  for part in parts { areas.add(part) }
  for edge in areas.edges(site) {
    near = areas.sets.first_where(area => area.has(edge.seed)) else continue
    far = areas.sets.first_where(area => area.has(edge.neighbor) and not area.has(edge.seed))
      else continue
    var group = Group.around(site, edge.seed)
    group.grow_to(site, 1 + policy.anchor_size(), photo => far.has(photo))
    group.grow_to(site, 2 * policy.anchor_size(), photo => near.has(photo))
    if not areas.would_link(group.photos, near, far) { continue }

    // Crossing a second time is a retry, unless the seed has come since.
    if first_build(built, edge.seed) is some(since)
        and built.any((id, earlier) => id >= since and areas.would_link(earlier, near, far)) {
      continue
    }

    areas.add(group.photos)
    made.push(group.photos)
  }

  made
}

fn Areas.would_link(self, group: Set<Photo>, a: Set<Photo>, b: Set<Photo>) -> Bool {
  @would_merge(group, a) and @would_merge(group, b)
}

fn first_build(built: Map<Id, Set<Photo>>, photo: Photo) -> Id? {
  built.filter_map((id, group) => if group.has(photo) { id } else { none }).min()
}
