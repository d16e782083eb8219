// Finds the weak links: places where two models of one stage touch, but weren't joined.
import ./fates { Fate }
import ./ledger { Id, Piece, is_placed_in }
import ./planner { Planner }
import ./seams { FailedJoin }
import ./survey { Photo, Survey }

// `near` is a photograph at the place where the two models come closest to being one.
pub data WeakLink { models: (Id, Id), shared: Int, near: Photo, obstacle: Obstacle }

pub type Obstacle =
  | too_large
  | joins_failed(count: Int, last: FailedJoin)
  | too_few_shared
  | given_up
  | only_through_left_out
  | not_reached

// Both models are some photograph's home, so the report lists them, and `near` is a photograph.
pub spec fn is_contact(all_fates: [Fate], models: (Id, Id), near: Photo) -> Bool {
  all_fates.has(:placed(models.0)) and all_fates.has(:placed(models.1)) and near < all_fates.size
}

// Two listed models, with the earlier first, have both placed the photograph.
spec fn share(pieces: Map<Id, Piece>, all_fates: [Fate], models: (Id, Id), photo: Photo) -> Bool {
  models.0 < models.1
    and is_contact(all_fates, models, photo)
    and is_placed_in(pieces, models.0, photo)
    and is_placed_in(pieces, models.1, photo)
}

pub fn find(site: Survey, plan: Planner, all_fates: [Fate]) -> List<WeakLink> {
  proved require all_fates.size == site.size() and fates.agree_with(plan.ledger.pieces, all_fates)
  claim never panics
  claim every link in result { is_contact(all_fates, link.models, link.near) }

  // There's a link for any two listed models that have placed the same photograph.
  claim every a: Id, b: Id, photo: Photo {
    if share(plan.ledger.pieces, all_fates, (a, b), photo) {
      any link in result { link.models == (a, b) }
    }
  }

  var found = Map<(Id, Id), WeakLink>()
  for models, near in direct_contacts(site, all_fates) {
    found[models] = explain(plan, models, near, is_direct: true)
  }

  for models, near in contacts_through_left_out(site, plan, all_fates) {
    if not found.has(models) {
      found[models] = explain(plan, models, near, is_direct: false)
    }
  }

  sharing = shared_contacts(plan.ledger.pieces, all_fates)
  for models, near in sharing {
    invariant every pair, link in found {
      link.models == pair and is_contact(all_fates, pair, link.near)
    }

    invariant every pair, _ in sharing { _rest.has(pair) or found.has(pair) }

    if not found.has(models) { found[models] = explain(plan, models, near, is_direct: true) }
  }

  found.values()
}

// For each two models whose photographs overlap, returns one from their strongest overlap.
fn direct_contacts(site: Survey, all_fates: [Fate]) -> Map<(Id, Id), Photo> {
  proved require all_fates.size == site.size()
  claim never panics
  claim every models, near in result { is_contact(all_fates, models, near) }

  var contacts = Map<(Id, Id), Photo>(), most_matches = Map<(Id, Id), u32>()
  for photo, fate in all_fates {
    :placed(home) = fate else continue
    for overlap in site.overlaps_of(photo) {
      :placed(other) = all_fates[overlap.other] else continue
      models = seams.pair(home, other)
      if home == other or overlap.matches <= (most_matches.get(models) else 0) { continue }
      most_matches[models] = overlap.matches
      contacts[models] = photo
    }
  }

  contacts
}

// For each two models that have placed the same photograph, returns one of those. It may be listed
// under a third model, so these two needn't be in direct contact.
fn shared_contacts(pieces: Map<Id, Piece>, all_fates: [Fate]) -> Map<(Id, Id), Photo> {
  claim never panics
  claim every models, near in result { is_contact(all_fates, models, near) }
  claim every a: Id, b: Id, photo: Photo {
    if share(pieces, all_fates, (a, b), photo) { result.has((a, b)) }
  }

  listed = pieces.keys().filter(id => all_fates.has(:placed(id)))
  var contacts = Map<(Id, Id), Photo>()
  for photo in 0..all_fates.size {
    invariant every models, near in contacts { is_contact(all_fates, models, near) }
    invariant every a: Id, b: Id, earlier: Photo {
      if earlier < photo and share(pieces, all_fates, (a, b), earlier) { contacts.has((a, b)) }
    }

    holders = listed.filter(id => pieces[id].photos.has(photo))
    prove every a: Id, b: Id {
      if share(pieces, all_fates, (a, b), photo) { holders.has(a) and holders.has(b) }
    }

    add_pairs(edit contacts, holders, photo)
  }

  contacts
}

// Notes a contact at `near` for each two of these models.
fn add_pairs(edit contacts: Map<(Id, Id), Photo>, models: [Id], near: Photo) {
  claim every a in models {
    every b in models { a >= b or contacts.has((a, b)) }
  }

  claim every pair, _ in old contacts { contacts.has(pair) }
  claim every pair, photo in contacts {
    (old contacts).get(pair) == photo
      or (photo == near and models.has(pair.0) and models.has(pair.1))
  }

  for a in models {
    for b in models {
      if a < b { contacts[(a, b)] = near }
    }
  }
}

// Each patch of photographs that were left out links the models around it to the largest of them.
fn contacts_through_left_out(
  site: Survey,
  plan: Planner,
  all_fates: [Fate],
) -> Map<(Id, Id), Photo> {
  proved require all_fates.size == site.size() and fates.agree_with(plan.ledger.pieces, all_fates)
  claim never panics
  claim every models, near in result { is_contact(all_fates, models, near) }

  var contacts = Map<(Id, Id), Photo>(), seen = Set<Photo>()
  for start, fate in all_fates {
    if fate is :placed(_) or seen.has(start) { continue }
    patch = patch_around(site, all_fates, start)
    seen.add_all(patch)

    var around = Map<Id, Photo>()
    for photo in patch {
      for overlap in site.overlaps_of(photo) {
        if all_fates[overlap.other] is :placed(model) { around[model] = photo }
      }
    }

    prove every model, near in around {
      all_fates.has(:placed(model)) and near < site.size() and plan.ledger.pieces.has(model)
    }

    largest = around.keys().max_by(model => plan.size_of(model)) else continue
    for model, near in around {
      if model != largest { contacts[seams.pair(model, largest)] = near }
    }
  }

  contacts
}

// The photographs that were left out and can be reached from `start` through others like them.
fn patch_around(site: Survey, all_fates: [Fate], start: Photo) -> Set<Photo> {
  proved require all_fates.size == site.size() and start < site.size()
  claim never panics
  claim every photo in result { photo < site.size() }

  var patch = Set.of([start]), searched = 0
  while searched < patch.size {
    invariant every photo in patch { photo < site.size() }

    for overlap in site.overlaps_of(patch.key_at(searched)) {
      if all_fates[overlap.other] is :left_out(_) { patch.add(overlap.other) }
    }

    searched += 1
  }

  patch
}

fn explain(plan: Planner, models: (Id, Id), near: Photo, is_direct: Bool) -> WeakLink {
  proved require plan.ledger.pieces.has(models.0) and plan.ledger.pieces.has(models.1)

  seam = plan.seams.between.get(models)
  shared = seam?.shared.size else 0
  obstacle: Obstacle = if shared == 0 and not is_direct {
    :only_through_left_out
  } else if plan.join_memory(models.0, models.1) is none {
    :too_large
  } else if seam is some(tried) and tried.failures.max_by(failure => failure.job) is some(last) {
    :joins_failed(count: tried.failures.size, last: last)
  } else if shared < plan.policy.min_shared {
    :too_few_shared
  } else if plan.seams.has_given_up_on(models.0, models.1) {
    :given_up
  } else {
    :not_reached
  }

  WeakLink { models, shared, near, obstacle }
}
