// A spare is a piece that --clean removed because larger ones had all of its photographs. A later
// run may be able to join it after all, and then builds its groups again, which uses no retry.
import ./groups { GroupKey, is_buildable }
import ./history { History }
import ./ledger { Id, Piece }
import ./policy { Policy }
import ./seams { Seams }
import ./survey { Photo, Survey }

// A spare, and the groups that are still to be built to make it again.
data Remake { piece: Piece, groups: List<Set<Photo>> }

pub type Remakes {
  waiting: Map<Id, Remake> = Map(),
  // For each of those groups that this run has begun, the spare that it's for.
  begun: Map<GroupKey, Id> = Map(),
}

pub spec fn Remakes.fit(self, stages: [Text], group_size: Int) -> Bool {
  every _, remake in @waiting { are_buildable(stages, remake.groups, group_size) }
}

spec fn are_buildable(stages: [Text], planned: [Set<Photo>], group_size: Int) -> Bool {
  every group in planned { is_buildable(stages, group, group_size) }
}

pub spec fn Remakes.left(self) -> Int { @waiting.size }

// `note_if_new` returns false for a group that has been built or planned already.
pub fn Remakes.new(
  site: Survey,
  policy: Policy,
  past: History,
  note_if_new: fn(Set<Photo>) -> Bool,
) -> Remakes {
  proved require policy.is_workable()
  claim result.fit(site.stages, policy.group_size())

  var remakes = Remakes {}
  latest = Map.of_pairs(past.groups.map((id, group) => (GroupKey(group), id)))
  for id, spare in past.judged.spares {
    var planned = List<Set<Photo>>()
    for build, placed in spare.builds {
      invariant are_buildable(site.stages, planned, policy.group_size())

      // A group that has been built again since is done, however that went.
      group = past.groups.get(build) else placed
      if latest.get(GroupKey(group)) is some(later) and later != build { continue }
      if past.groups.has(build) and can_build(site, policy, group) {
        planned.push(group)
      } else {
        smaller = groups.divide_only(site, policy.group_size(), policy.anchor_size(), group)
        planned.extend(smaller.filter(part => note_if_new(part)))
      }
    }

    if not planned.is_empty() {
      remakes.waiting[id] = Remake { piece: spare.piece, groups: planned }
    }
  }

  remakes
}

fn can_build(site: Survey, policy: Policy, group: Set<Photo>) -> Bool {
  claim if result { is_buildable(site.stages, group, policy.group_size()) }

  1 <= group.size <= policy.group_size()
    and group.all(photo => photo < site.size() and site.has_stage(photo))
    and group.all(photo => site.stages[photo] == site.stages[group.key_at(0)])
}

// Returns the groups of the spares that could be joined now, if they were still there. Of those
// that share photographs it takes only one, which may make the others needless.
pub fn Remakes.next_round(
  edit self,
  site: Survey,
  policy: Policy,
  pieces: Map<Id, Piece>,
  known: Seams,
) -> List<Set<Photo>> {
  proved require @fit(site.stages, policy.group_size()) and known.agree_with(pieces)
  claim @fit(site.stages, policy.group_size())
  claim every group in result { is_buildable(site.stages, group, policy.group_size()) }
  claim @left() + min(result.size, 1) <= (old self).left()

  var round = List<Set<Photo>>(), taken = Set<Photo>()
  for id in @joinable(policy, pieces, known) {
    if @waiting.get(id) is some(other) and taken.has_any(other.piece.photos) { continue }
    remake = @waiting.swap_remove(id) else continue
    for group in remake.groups { @begun[GroupKey(group)] = id }
    round.extend(remake.groups)
    taken.add_all(remake.piece.photos)
  }

  round
}

fn Remakes.joinable(self, policy: Policy, pieces: Map<Id, Piece>, known: Seams) -> List<Id> {
  proved require known.agree_with(pieces)

  if @waiting.is_empty() { return [] }
  var all = copy pieces
  spares = @waiting.keys().filter(id => not pieces.has(id))
  for id in spares { all[id] = @waiting[id].piece }
  var imagined = copy known
  imagined.add_earlier_pieces(all, Set.of(spares))

  var ids = Set<Id>()
  for (a, b), _ in imagined.between {
    fits = policy.join_memory(all[a].photos.size + all[b].photos.size) is not none
    if fits and imagined.is_worth_trying(a, b) { ids.extend([a, b]) }
  }

  spares.filter(id => ids.has(id)).sorted()
}

// The spare that this group is being built again for.
pub fn Remakes.spare_for(self, group: Set<Photo>) -> Id? { @begun.get(GroupKey(group)) }
