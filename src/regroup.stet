// Makes new groups once the builds and joins have gone as far as they can. A group is anchored in a
// model, and reaches from there into a smaller one, or to strays: photographs that were left out.
import ./fates { Fate }
import ./groups { Group, GroupKey, is_buildable }
import ./history { History }
import ./ledger { Id, Piece }
import ./policy { Policy }
import ./seams { Seams, Sides }
import ./survey { Photo, Survey }

// Each round of new groups uses up a try of some photograph's, so regrouping ends. The two kinds
// are counted apart, so that a photograph that was hard to place can still begin a bridge.
pub type Regrouper {
  pub readonly policy: Policy,
  seam_tries: Tries = Tries {},
  stray_tries: Tries = Tries {},
  // For each group that has been made across a seam, the pieces on its sides.
  crossings: List<Sides> = [],
  // For each stray, a photograph of the model that it was last tried with.
  last_anchors: Map<Photo, Photo> = Map(),
  built: Set<GroupKey> = Set(),
  // What each of this run's new groups has used, which counts in later runs once it's been built.
  retries: Map<GroupKey, Retry<Photo>> = Map(),
}
  claim @policy.is_workable()
  claim every method { @policy == old @policy }

// A group used a try of each of these photographs, to cross `seam`, or else because they were
// strays. `anchor` is a photograph of the model that the strays were tried with.
pub data Retry<P> { photos: List<P>, seam: (Id, Id)? = none, anchor: P? = none }

type Tries { counts: Map<Photo, Int> = Map() }
  claim every _, count in @counts { count >= 0 }

fn Tries.of(self, photo: Photo) -> Int { @counts.get(photo) else 0 }

// How many tries the first `photos` photographs have left between them, if each may have `limit`.
spec fn Tries.left(self, photos: Size, limit: Int) -> Int {
  claim result >= 0

  range_list(0, photos).sum(photo => @left_for(photo, limit))
}

spec fn Tries.left_for(self, photo: Int, limit: Int) -> Int {
  if Photo.of(photo) is some(known) { max(0, limit - (@counts.get(known) else 0)) } else { 0 }
}

pub spec fn Regrouper.tries_left(self, photos: Size) -> Int {
  claim result >= 0

  @seam_tries.left(photos, @policy.retries) + @stray_tries.left(photos, @policy.retries)
}

proof fn has_fewer_left(before: Tries, after: Tries, photos: Size, limit: Int, seed: Photo) {
  require seed < photos
  require every photo: Photo { after.of(photo) >= before.of(photo) }
  claim after.left(photos, limit)
    <= before.left(photos, limit) - (before.left_for(seed, limit) - after.left_for(seed, limit))
}

fn Tries.use_one(edit self, group: Set<Photo>, base: Set<Photo>) {
  claim every photo: Photo {
    @of(photo)
      == if group.has(photo) and not base.has(photo) {
        min((old self).of(photo) + 1, Int.max_value())
      } else {
        (old self).of(photo)
      }
  }

  for photo in group.difference(base) { @counts.increment(photo) }
}

// A place to begin a group: `seed` overlaps `neighbor`, whose home is the piece `base`.
data Lead { seed: Photo, neighbor: Photo, base: Id, matches: u32 }

// `built` has the groups that have been built or planned already.
pub fn Regrouper.new(policy: Policy, take built: Set<GroupKey>) -> Regrouper {
  proved require policy.is_workable()

  Regrouper { policy, built }
}

pub fn Regrouper.note_join(edit self, parts: [Id], joined: Id) {
  claim every photos: Size { @tries_left(photos) == (old self).tries_left(photos) }

  for edit sides in @crossings { sides.note_join(parts, joined) }
}

pub fn Regrouper.retry_for(self, group: Set<Photo>) -> Retry<Photo>? {
  @retries.get(GroupKey(group))
}

fn Regrouper.note_retry(edit self, group: Set<Photo>, take retry: Retry<Photo>) {
  @retries[GroupKey(group)] = retry
}

// Takes over the tries that earlier runs are remembered to have used.
pub fn Regrouper.recall(edit self, past: History) {
  @crossings.extend(past.crossings)
  for retry in past.retries {
    edit tries = if retry.seam is none { @stray_tries } else { @seam_tries }
    tries.use_one(Set.of(retry.photos), Set())
    anchor = retry.anchor else continue
    for photo in retry.photos { @last_anchors[photo] = anchor }
  }
}

// The least tried photographs come first, so that the next group is somewhere else.
fn Regrouper.leads(self, site: Survey, all_fates: [Fate], tries: Tries) -> List<Lead> {
  proved require all_fates.size == site.size()
  claim every lead in result {
    lead.seed < site.size()
      and site.has_stage(lead.seed)
      and tries.of(lead.seed) < @policy.retries
      and lead.neighbor < site.size()
      and all_fates[lead.neighbor] == :placed(lead.base)
      and all_fates[lead.seed] != :placed(lead.base)
  }

  var leads = List<Lead>()
  for seed, fate in all_fates {
    if tries.of(seed) >= @policy.retries { continue }
    for overlap in site.overlaps_of(seed) {
      if all_fates[overlap.other] is :placed(base) and fate != :placed(base) {
        leads.push(Lead { seed, neighbor: overlap.other, base, matches: overlap.matches })
      }
    }
  }

  leads.sorted_by(lead => (tries.of(lead.seed), -Int(lead.matches)))
}

// Returns false if the very same group has been built, since the tool would do the same again.
fn Regrouper.note_if_new(edit self, group: Set<Photo>) -> Bool { @built.put(GroupKey(group)) }

// Makes at most one group for each seam. It either bridges the two models, or takes photographs
// over from a smaller one that fits nothing.
pub fn Regrouper.cross_seams(
  edit self,
  site: Survey,
  pieces: Map<Id, Piece>,
  known_seams: Seams,
  all_fates: [Fate],
) -> List<Set<Photo>> {
  proved require all_fates.size == site.size() and fates.agree_with(pieces, all_fates)
  claim every group in result { is_buildable(site.stages, group, @policy.group_size()) }
  claim @tries_left(site.size()) + min(result.size, 1) <= (old self).tries_left(site.size())

  var round = Map<(Id, Id), Set<Photo>>()
  for lead in @leads(site, all_fates, @seam_tries) {
    invariant every _, group in round { is_buildable(site.stages, group, @policy.group_size()) }
    invariant if round.is_empty() { identical(@seam_tries, old @seam_tries) }
    invariant @tries_left(site.size()) + min(round.size, 1) <= (old self).tries_left(site.size())

    :placed(home) = all_fates[lead.seed] else continue
    seam = seams.pair(lead.base, home)
    if fates.outranks(pieces, home, lead.base) or round.has(seam) { continue }
    if known_seams.has_given_up_on(home, lead.base) or not @is_worth_crossing(pieces, seam) {
      continue
    }

    // Half of the group is anchor, so that it reaches past the photographs whose bridges failed.
    base = pieces[lead.base].photos
    size = @policy.group_size()
    var group = Group.around(site, lead.seed)
    group.grow_to(site, 1 + size / 2, photo => base.has(photo))
    group.grow_to(site, size, photo => all_fates[photo] is :placed(_) and not base.has(photo))
    if not @note_if_new(group.photos) { continue }

    prove group.photos.has(lead.seed) and not base.has(lead.seed)
    spec before = @seam_tries
    @seam_tries.use_one(group.photos, base)
    proof has_fewer_left(before, @seam_tries, site.size(), @policy.retries, lead.seed)
    @crossings.push(Sides { left: Set.of([seam.0]), right: Set.of([seam.1]) })
    @note_retry(group.photos, Retry { photos: group.photos.difference(base).keys(), seam })
    round[seam] = group.photos
  }

  round.values()
}

fn Regrouper.is_worth_crossing(self, pieces: Map<Id, Piece>, seam: (Id, Id)) -> Bool {
  proved require pieces.has(seam.0) and pieces.has(seam.1)

  size = pieces[seam.0].photos.size + pieces[seam.1].photos.size
  @policy.join_memory(size) is not none
    and @crossings.count(sides => sides.are(seam.0, seam.1)) < @policy.retries
}

// Puts each stray that has tries left in at most one group.
pub fn Regrouper.rescue_strays(
  edit self,
  site: Survey,
  pieces: Map<Id, Piece>,
  all_fates: [Fate],
) -> List<Set<Photo>> {
  proved require all_fates.size == site.size() and fates.agree_with(pieces, all_fates)
  claim every group in result { is_buildable(site.stages, group, @policy.group_size()) }
  claim @tries_left(site.size()) + min(result.size, 1) <= (old self).tries_left(site.size())

  var round = List<Set<Photo>>(), strays = Set<Photo>()
  for photo, fate in all_fates {
    if fate is :placed(_) or site.overlaps_of(photo).is_empty() { continue }
    if @stray_tries.of(photo) < @policy.retries { strays.add(photo) }
  }

  // A stray that lies between two models may only match one, so it tries the other one next.
  leads = @leads(site, all_fates, @stray_tries).sorted_by(lead => {
    @last_anchors.get(lead.seed) is some(anchor) and pieces[lead.base].photos.has(anchor)
  })

  for lead in leads {
    invariant @tries_left(site.size()) + round.size <= (old self).tries_left(site.size())
    invariant @have_tries_left(strays) and every stray in strays { is_stray(site, pieces, stray) }

    base = pieces[lead.base].photos
    group = @gather(site, lead.seed, base, edit strays) else continue
    photos = group.difference(base).keys()
    for photo in photos { @last_anchors[photo] = lead.neighbor }
    @note_retry(group, Retry { photos, anchor: lead.neighbor })
    round.push(group)
  }

  // Where no model is near, the strays have to make do with each other.
  for seed in strays.keys() {
    if site.overlaps_of(seed).any(overlap => all_fates[overlap.other] is :placed(_)) { continue }
    group = @gather(site, seed, Set(), edit strays) else continue
    @note_retry(group, Retry { photos: group.keys() })
    round.push(group)
  }

  round
}

spec fn Regrouper.have_tries_left(self, strays: Set<Photo>) -> Bool {
  every stray in strays { @stray_tries.of(stray) < @policy.retries }
}

spec fn is_stray(site: Survey, pieces: Map<Id, Piece>, photo: Photo) -> Bool {
  photo < site.size()
    and site.has_stage(photo)
    and every _, piece in pieces { not piece.photos.has(photo) }
}

// Makes a group of `seed` and the strays around it, and removes those from `strays`. One damaged
// photograph can make a whole build fail, so each try takes fewer, and the last takes only its
// seed.
fn Regrouper.gather(
  edit self,
  site: Survey,
  seed: Photo,
  base: Set<Photo>,
  edit strays: Set<Photo>,
) -> Set<Photo>? {
  proved require seed < site.size() and site.has_stage(seed)
  proved require @have_tries_left(strays) and every stray in strays { not base.has(stray) }
  claim @tries_left(site.size()) + Int(result is not none) <= (old self).tries_left(site.size())
  claim @have_tries_left(strays) and every photo in strays { (old strays).has(photo) }
  claim if result is some(group) { is_buildable(site.stages, group, @policy.group_size()) }

  if not strays.has(seed) { return none }
  tries = @stray_tries.of(seed)
  is_last_try = tries + 1 == @policy.retries
  var room = if is_last_try { 1 } else { max(1, @policy.group_size() / (2 * (tries + 1))) }
  while room > 0 {
    var group = Group.around(site, seed)
    group.grow_to(site, 1 + @policy.anchor_size(), photo => base.has(photo))
    anchors = group.photos.size - 1
    group.grow_to(
      site,
      anchors + room,
      photo => strays.has(photo) and @stray_tries.of(photo) <= tries,
    )
    if group.photos.size >= 2 and @note_if_new(group.photos) {
      spec before = @stray_tries
      @stray_tries.use_one(group.photos, base)
      proof has_fewer_left(before, @stray_tries, site.size(), @policy.retries, seed)
      strays.remove_all(group.photos)
      return group.photos
    }

    room = (group.photos.size - anchors) / 2
  }

  none
}
