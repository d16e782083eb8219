// Makes new groups once the builds and joins have gone as far as they can. Each group is anchored
// in a model, and reaches from there into a smaller one. So it either bridges the two, or takes
// photographs over from a piece that fits nothing.
import ./fates { Fate }
import ./groups { Group }
import ./ledger { Id, Piece }
import ./policy { Policy }
import ./seams
import ./survey { Photo, Survey }

pub type Regrouper {
  policy: Policy,
  // How often each photograph has been regrouped. Every new group adds to its seed's count, which
  // is limited, and that's why a run ends.
  times: Map<Photo, Int> = Map(),
  // For each group that has been made across a seam, the two pieces on its sides.
  crossings: List<(Id, Id)> = [],
  built: Set<List<Photo>> = Set(),
}

// A place to begin a group: `seed` isn't in the piece `base`, but overlaps a photograph that is.
data Lead { seed: Photo, base: Id, matches: u32 }

pub fn Regrouper.new(policy: Policy, first_groups: [Set<Photo>]) -> Regrouper {
  Regrouper { policy, built: Set.of(first_groups.map(group => group.keys().sorted())) }
}

pub fn Regrouper.note_join(edit self, parts: [Id], joined: Id) {
  @crossings = @crossings.map(((a, b)) => {
    seams.pair(if parts.has(a) { joined } else { a }, if parts.has(b) { joined } else { b })
  })
}

// Returns groups that have never been built, with at most one for each seam.
pub fn Regrouper.next_round(
  edit self,
  site: Survey,
  pieces: Map<Id, Piece>,
  all_fates: [Fate],
) -> List<Set<Photo>> {
  var round = List<Set<Photo>>(), crossed = Set<(Id, Id)>()
  for lead in @leads(site, pieces, all_fates) {
    :placed(home) = all_fates[lead.seed] else continue
    seam = seams.pair(lead.base, home)
    if crossed.has(seam) or not @is_worth_crossing(pieces, seam) { continue }
    base = pieces[lead.base].photos
    group = @across_seam(site, lead.seed, base, all_fates)
    if not @adopt(group, base) { continue }
    crossed.add(seam)
    @crossings.push(seam)
    round.push(group)
  }

  round
}

// The least tried photographs come first, so that the next group crosses somewhere else.
fn Regrouper.leads(self, site: Survey, pieces: Map<Id, Piece>, all_fates: [Fate]) -> List<Lead> {
  var leads = List<Lead>()
  for seed, fate in all_fates {
    if @times_regrouped(seed) >= @policy.retries { continue }
    :placed(home) = fate else continue
    for overlap in site.overlaps_of(seed) {
      :placed(base) = all_fates[overlap.other] else continue
      if (pieces[base].photos.size, base) > (pieces[home].photos.size, home) {
        leads.push(Lead { seed, base, matches: overlap.matches })
      }
    }
  }

  leads.sorted_by(lead => (@times_regrouped(lead.seed), -Int(lead.matches)))
}

fn Regrouper.times_regrouped(self, photo: Photo) -> Int { @times.get(photo) else 0 }

fn Regrouper.is_worth_crossing(self, pieces: Map<Id, Piece>, seam: (Id, Id)) -> Bool {
  size = pieces[seam.0].photos.size + pieces[seam.1].photos.size
  @policy.join_memory(size) is not none
    and @crossings.count(other => other == seam) < @policy.retries
}

// Half of the group is anchor, so that it reaches past the photographs whose bridges have failed.
fn Regrouper.across_seam(
  self,
  site: Survey,
  seed: Photo,
  base: Set<Photo>,
  all_fates: [Fate],
) -> Set<Photo> {
  size = @policy.group_size()
  var group = Group.around(site, seed)
  group.grow_to(site, 1 + size / 2, photo => base.has(photo))
  group.grow_to(site, size, photo => all_fates[photo] is :placed(_) and not base.has(photo))
  group.photos
}

// Counts a group as made, or returns false if the very same one has been.
fn Regrouper.adopt(edit self, group: Set<Photo>, base: Set<Photo>) -> Bool {
  if not @built.put(group.keys().sorted()) { return false }
  for photo in group {
    if not base.has(photo) { @times.increment(photo) }
  }

  true
}
