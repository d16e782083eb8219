// A spare is a piece that --clean removed because the report didn't list it: larger pieces had all
// of its photographs. It may still be the only link between two of them. This is its life, in the
// order of the code below:
// 1. The run that removes it notes its number in the record.
// 2. Each resume finds it there, for as long as those larger pieces still have its photographs. Its
//    jobs are remembered meanwhile, as if it were still on the disk.
// 3. The resume works out which groups would make it again.
// 4. They're built once nothing else is left to do, if it could then be joined. That uses no retry.
// 5. What's built takes over its failed joins, so that no bad bridge is repeated.
import ./groups { GroupKey, is_buildable }
import ./history { History }
import ./journal { Entry, SavedId }
import ./ledger { Id, Piece }
import ./lineage { Heirs, Lineage }
import ./policy { Policy }
import ./seams { Seams }
import ./soundness
import ./survey { Photo, Survey }

// `builds` has what each build that went into the spare placed, but for any that's also in a piece
// or in a later spare.
pub data Spare { piece: Piece, builds: Map<Id, Set<Photo>> }

// The pieces that become spares when a finished run cleans up.
pub fn among(pieces: Map<Id, Piece>, reported: Set<Id>) -> List<SavedId> {
  pieces.keys().filter(id => not reported.has(id)).map(id => SavedId { id })
}

// Returns the spares that the record notes, and whose photographs are all still in the models that
// were reported then. Any other is set aside, which lets its jobs be run again.
pub fn find(site: Survey, entries: [Entry], made: Lineage, pieces: [Id]) -> Map<Id, Spare> {
  var found = Map<Id, Spare>(), held = made.parts_of(pieces)

  // The models that cover a spare may have become spares later, so this goes backward.
  for _, entry in reverse entries {
    :cleaned(cleaning) = entry else continue
    if cleaning.spares.is_empty() { continue }
    var covered = Set<Photo>()
    for id in cleaning.reported {
      if held.has(id) { covered.add_all(made.photos_of(id)) }
    }

    for SavedId { id } in cleaning.spares {
      photos = made.photos_of(id)
      if held.has(id) or not made.removed.has(id) or not covered.has_all(photos) { continue }
      :sound(stage) = soundness.check_stages(site, photos) else continue
      var builds = Map<Id, Set<Photo>>()
      for part in made.parts_of([id]) {
        if held.add(part) and made.origins[part] is :built(placed) { builds[part] = placed }
      }

      found[id] = Spare { piece: Piece { stage, photos }, builds }
    }
  }

  found
}

// A run's spares, and how far it has got with making them again.
pub type Spares {
  all: Map<Id, Spare>,
  // The groups that would make each spare again, until they're handed out.
  waiting: Map<Id, List<Set<Photo>>> = Map(),
  // For each group that has been handed out, the spare that it's for.
  begun: Map<GroupKey, Id> = Map(),
}
  claim every id, _ in @waiting { @all.has(id) }

pub spec fn Spares.fit(self, stages: [Text], group_size: Int) -> Bool {
  every _, planned in @waiting { are_buildable(stages, planned, group_size) }
}

spec fn are_buildable(stages: [Text], planned: [Set<Photo>], group_size: Int) -> Bool {
  every group in planned { is_buildable(stages, group, group_size) }
}

pub spec fn Spares.left(self) -> Int { @waiting.size }

pub fn Spares.ids(self) -> List<Id> { @all.keys() }

// `known` has the groups that have been built or planned already, and gets any new ones.
pub fn Spares.new(
  site: Survey,
  policy: Policy,
  past: History,
  edit known: Set<GroupKey>,
) -> Spares {
  proved require policy.is_workable()
  claim result.fit(site.stages, policy.group_size())

  var waiting = Map<Id, List<Set<Photo>>>()
  latest = Map.of_pairs(past.groups.map((id, group) => (GroupKey(group), id)))
  for id, spare in past.judged.spares {
    var planned = List<Set<Photo>>()
    for build, placed in spare.builds {
      invariant are_buildable(site.stages, planned, policy.group_size())

      // A group that has been built again since is done, however that went.
      group = past.groups.get(build) else placed
      if latest.get(GroupKey(group)) is some(later) and later != build { continue }
      if past.groups.has(build) and can_build(site, policy, group) {
        planned.push(group)
      } else {
        smaller = groups.divide_only(site, policy.group_size(), policy.anchor_size(), group)
        planned.extend(smaller.filter(part => known.put(GroupKey(part))))
      }
    }

    if not planned.is_empty() { waiting[id] = planned }
  }

  Spares { all: past.judged.spares, waiting }
}

fn can_build(site: Survey, policy: Policy, group: Set<Photo>) -> Bool {
  claim if result { is_buildable(site.stages, group, policy.group_size()) }

  1 <= group.size <= policy.group_size()
    and group.all(photo => photo < site.size() and site.has_stage(photo))
    and group.all(photo => site.stages[photo] == site.stages[group.key_at(0)])
}

// Hands out the groups of the spares that could be joined now, if they were still there. Of those
// that share photographs it takes only one, which may make the others needless.
pub fn Spares.next_round(
  edit self,
  site: Survey,
  policy: Policy,
  pieces: Map<Id, Piece>,
  known_seams: Seams,
) -> List<Set<Photo>> {
  proved require @fit(site.stages, policy.group_size()) and known_seams.agree_with(pieces)
  claim @fit(site.stages, policy.group_size())
  claim every group in result { is_buildable(site.stages, group, policy.group_size()) }
  claim @left() + min(result.size, 1) <= (old self).left()

  var round = List<Set<Photo>>(), taken = Set<Photo>()
  for id in @joinable(policy, pieces, known_seams) {
    photos = @all[id].piece.photos
    if taken.has_any(photos) { continue }
    planned = @waiting.swap_remove(id) else continue
    for group in planned { @begun[GroupKey(group)] = id }
    round.extend(planned)
    taken.add_all(photos)
  }

  round
}

fn Spares.joinable(self, policy: Policy, pieces: Map<Id, Piece>, known_seams: Seams) -> List<Id> {
  proved require known_seams.agree_with(pieces)
  claim every id in result { @all.has(id) }

  if @waiting.is_empty() { return [] }
  var imagined = copy pieces
  candidates = @waiting.keys().filter(id => not pieces.has(id))
  for id in candidates { imagined[id] = @all[id].piece }
  var imagined_seams = copy known_seams
  imagined_seams.add_earlier_pieces(imagined, Set.of(candidates))

  var ids = Set<Id>()
  for (a, b), _ in imagined_seams.between {
    fits = policy.join_memory(imagined[a].photos.size + imagined[b].photos.size) is not none
    if fits and imagined_seams.is_worth_trying(a, b) { ids.extend([a, b]) }
  }

  candidates.filter(id => ids.has(id)).sorted()
}

// The spare that this group is being built again for. The build's entry in the record names it.
pub fn Spares.remade_by(self, group: Set<Photo>) -> Id? { @begun.get(GroupKey(group)) }

// If job `id` has built one of a spare's groups, what it built stands for that spare.
pub fn Spares.note_build(self, id: Id, group: Set<Photo>, edit known_seams: Seams) {
  if @remade_by(group) is some(spare) { known_seams.pass_on_failures([spare], id) }
}

// So does what an earlier run built in a spare's place. That may be a spare in turn, so this goes
// backward.
pub fn add_heirs(edit heirs: Heirs, entries: [Entry], made: Lineage, found: Map<Id, Spare>) {
  for _, entry in reverse entries {
    if entry is :build(build) and build.remakes is some(spare) and found.has(spare) {
      for part in made.parts_of([spare]) { heirs.share(part, build.id) }
    }
  }
}
