// Divides photographs into groups that are small enough to build, and that overlap.
import ./counts
import ./survey { Photo, Survey, all_from, is_from }

// The group isn't empty or too large, and its photographs are all from one recorded stage.
pub spec fn is_buildable(stages: [Text], group: Set<Photo>, max_size: Int) -> Bool {
  1 <= group.size <= max_size and every photo in group {
    photo < stages.size and all_from(stages, group, stages[photo])
  }
}

// Two groups have the same key if they're the very same group: they have the same photographs, in
// any order. The tool would make the same of both.
pub type GroupKey { photos: List<Photo> }

pub fn GroupKey.new(group: Set<Photo>) -> GroupKey { GroupKey { photos: group.keys().sorted() } }

// A group that's being gathered. Each addition is the photograph that overlaps the rest the most,
// which keeps the group compact.
pub type Group {
  pub readonly photos: Set<Photo> = Set(),
  // For each photograph next to the group, its total of matches with the group's photographs.
  pull: Map<Photo, Int> = Map(),
  pub readonly stages: ProofOnly<List<Text>>,
  pub readonly stage: ProofOnly<Text>,
}
  claim all_from(@stages, @photos, @stage)
  claim every photo, _ in @pull { is_from(@stages, photo, @stage) and not @photos.has(photo) }
  claim every method { @stages == old @stages and @stage == old @stage }

pub fn Group.around(site: Survey, seed: Photo) -> Group {
  proved require seed < site.size() and site.has_stage(seed)
  claim result.stages == site.stages and result.photos.size == 1 and result.photos.has(seed)

  var group = Group { stages: proof_only(site.stages), stage: proof_only(site.stages[seed]) }
  group.add(site, seed)
  group
}

fn Group.add(edit self, site: Survey, photo: Photo) {
  proved require @stages == site.stages and is_from(@stages, photo, @stage)
  proved require not @photos.has(photo)
  claim @photos.size == old @photos.size + 1 and @photos.has(photo)
  claim every other in old @photos { @photos.has(other) }

  @photos.add(photo)
  _ = @pull.swap_remove(photo)
  for overlap in site.overlaps_of(photo) {
    if @photos.has(overlap.other) { continue }
    edit total = @pull.get_or_insert(overlap.other, 0)
    total = total.checked_add(overlap.matches) else counts.overflow()
  }
}

// Adds eligible photographs until the group has `size`, or until none is next to it.
pub inline fn Group.grow_to(edit self, site: Survey, size: Int, is_eligible: fn(Photo) -> Bool) {
  proved require @stages == site.stages
  claim old @photos.size <= @photos.size <= max(size, old @photos.size)
  claim every photo in old @photos { @photos.has(photo) }

  while @photos.size < size {
    decreases size - @photos.size

    var best: Photo? = none, best_pull = 0
    for photo, pull in @pull {
      invariant if best is some(found) { @pull.has(found) }

      if pull > best_pull and is_eligible(photo) { (best, best_pull) = (photo, pull) }
    }

    @add(site, best else return)
  }
}

// Returns groups of at most `group_size`, which cover every photograph that overlaps another, but
// for those that earlier runs have placed in `models` or have `left_out`. Each group but the first
// of its area borrows `anchor_size` photographs from one model or earlier group, so the two pieces
// can be joined.
pub fn divide(
  site: Survey,
  group_size: Size,
  anchor_size: Size,
  models: [Set<Photo>] = [],
  left_out: Set<Photo> = Set(),
) -> List<Set<Photo>> {
  require anchor_size < group_size
  proved require every photo in left_out { photo < site.size() }
  proved require every model in models {
    every photo in model { photo < site.size() }
  }

  claim terminates
  claim every group in result { is_buildable(site.stages, group, group_size) }
  claim every photo in 0..site.size() {
    site.overlaps_of(photo).is_empty()
      or left_out.has(photo)
      or (any model in models { model.has(photo) })
      or any group in result { group.has(photo) }
  }

  var placed = Set<Photo>()
  for model in models {
    invariant every photo in placed {
      any holder in models { holder.has(photo) }
    }

    placed.add_all(model)
  }

  var wanted = Set<Photo>()
  for photo in 0..site.size() {
    if not placed.has(photo) and not left_out.has(photo) { wanted.add(photo) }
  }

  prove every photo in 0..site.size() {
    wanted.has(photo) or left_out.has(photo) or any model in models { model.has(photo) }
  }

  var division = Division(site, group_size, anchor_size, wanted)
  division.grow_from_models(site, models, placed)
  division.cover_the_rest(site)
  division.groups
}

// Divides just these photographs, as if no model had been made yet.
pub fn divide_only(
  site: Survey,
  group_size: Size,
  anchor_size: Size,
  photos: Set<Photo>,
) -> List<Set<Photo>> {
  require anchor_size < group_size
  claim terminates
  claim every group in result { is_buildable(site.stages, group, group_size) }

  var division = Division(site, group_size, anchor_size, photos)
  division.cover_the_rest(site)
  division.groups
}

// The groups that have been made so far of the `wanted` photographs.
type Division {
  group_size: Size,
  anchor_size: Size,
  groups: List<Set<Photo>> = [],
  ungrouped: Set<Photo>,
  // How many of the groups are known to have no ungrouped neighbor.
  surrounded: Size = 0,
  wanted: ProofOnly<Set<Photo>>,
  stages: ProofOnly<List<Text>>,
}
  claim @anchor_size < @group_size
  claim every group in @groups { is_buildable(@stages, group, @group_size) }
  claim every photo in @wanted {
    @ungrouped.has(photo) or any group in @groups { group.has(photo) }
  }
  claim every method {
    @group_size == old @group_size and @stages == old @stages and identical(@wanted, old @wanted)
  }

  claim every method {
    every photo in @ungrouped { (old @ungrouped).has(photo) }
  }

fn Division.new(site: Survey, group_size: Size, anchor_size: Size, wanted: Set<Photo>) -> Division {
  proved require anchor_size < group_size

  Division {
    group_size,
    anchor_size,
    ungrouped: wanted,
    wanted: proof_only(wanted),
    stages: proof_only(site.stages),
  }
}

fn Division.add(edit self, group: Set<Photo>) {
  proved require is_buildable(@stages, group, @group_size)
  claim every photo in group { not @ungrouped.has(photo) }
  claim if any photo in group { (old @ungrouped).has(photo) } {
    @ungrouped.size < old @ungrouped.size
  }

  for photo in group {
    invariant identical(@ungrouped, old @ungrouped) or @ungrouped.size < old @ungrouped.size

    @ungrouped.swap_remove(photo)
  }

  @groups.push(group)
}

// Gathers a group around `seed` that borrows from `base`, so that the two can be joined.
fn Division.gather(self, site: Survey, seed: Photo, base: Set<Photo>) -> Group {
  proved require @stages == site.stages and seed < site.size() and site.has_stage(seed)
  claim result.stages == @stages and result.photos.has(seed) and result.photos.size <= @group_size

  var group = Group.around(site, seed)
  group.grow_to(site, 1 + @anchor_size, photo => base.has(photo))
  group.grow_to(site, @group_size, photo => @ungrouped.has(photo))
  group
}

// Groups the photographs that are next to earlier runs' models, which have `placed` between them.
fn Division.grow_from_models(edit self, site: Survey, models: [Set<Photo>], placed: Set<Photo>) {
  proved require @stages == site.stages

  for seed in 0..site.size() {
    if not @ungrouped.has(seed) { continue }
    if not site.overlaps_of(seed).any(overlap => placed.has(overlap.other)) { continue }
    model = models[largest_beside(site, models, seed) else continue]
    var group = @gather(site, seed, model)

    // If the new photographs lie between two models, this may save a group to close the gap.
    size = min(@group_size, group.photos.size + @anchor_size)
    group.grow_to(site, size, photo => placed.has(photo) and not model.has(photo))
    @add(group.photos)
  }
}

// Spreads from the groups that there are, and then begins each area that they don't reach.
fn Division.cover_the_rest(edit self, site: Survey) {
  proved require @stages == site.stages
  claim every photo in 0..site.size() {
    site.overlaps_of(photo).is_empty() or not @ungrouped.has(photo)
  }

  for start in 0..site.size() {
    @spread(site)
    if @ungrouped.has(start) and not site.overlaps_of(start).is_empty() { @begin_area(site, start) }
  }
}

// Spreads outward, by surrounding each group in turn.
fn Division.spread(edit self, site: Survey) {
  proved require @stages == site.stages

  while @surrounded < @groups.size {
    decreases (@ungrouped.size, @groups.size - @surrounded)

    if closest_neighbor(site, @groups[@surrounded], @ungrouped) is some(seed) {
      @add(@gather(site, seed, @groups[@surrounded]).photos)
    } else {
      @surrounded += 1
    }
  }
}

fn Division.begin_area(edit self, site: Survey, start: Photo) {
  proved require @stages == site.stages and start < site.size() and site.has_stage(start)
  claim not @ungrouped.has(start)

  var group = @gather(site, start, base: Set())

  // A new photograph can't be built alone, even if all of those around it were left out.
  if group.photos.size == 1 { group.grow_to(site, 1 + @anchor_size, _ => true) }
  @add(group.photos)
}

// Finds the largest model that has placed a neighbor of this photograph.
fn largest_beside(site: Survey, models: [Set<Photo>], photo: Photo) -> Size? {
  proved require photo < site.size()
  claim if result is some(at) { at < models.size and site.has_stage(photo) }

  var best: Size? = none, best_size = 0
  for at, model in models {
    if model.size > best_size and site.overlaps_of(photo).any(overlap => model.has(overlap.other)) {
      (best, best_size) = (at, model.size)
    }
  }

  best
}

// Returns the ungrouped photograph that has the strongest overlap with one of `group`.
fn closest_neighbor(site: Survey, group: Set<Photo>, ungrouped: Set<Photo>) -> Photo? {
  proved require every photo in group { photo < site.size() }
  claim if result is some(seed) {
    seed < site.size() and site.has_stage(seed) and ungrouped.has(seed)
  }

  var best: Photo? = none, most_matches: u32 = 0
  for photo in group {
    for overlap in site.overlaps_of(photo) {
      if overlap.matches > most_matches and ungrouped.has(overlap.other) {
        (best, most_matches) = (overlap.other, overlap.matches)
      }
    }
  }

  best
}
