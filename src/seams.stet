// Where pieces meet: the photographs that each two have in common, and how joining them has gone.
import ./counts
import ./history { History }
import ./ledger { Id, Join, Piece, is_placed_in }
import ./planner { Setback }
import ./survey { Photo }

pub data FailedJoin { job: Id, setback: Setback }

// `tried` and `failures` include those of the pieces that these two were joined from, since a
// bridge that didn't fit them is no likelier to fit now. `tries` counts only for these two.
pub data Seam {
  shared: Set<Photo>,
  // One piece lies wholly inside the other, or both inside a third from an earlier run, so joining
  // them would add nothing.
  is_nested: Bool,
  tried: Set<Photo> = Set(),
  failures: List<FailedJoin> = [],
  tries: Int = 0,
}

// The pieces on each side of a seam, and all that they've been joined into since. A side begins
// with one, unless a resume has set a model aside or has restored one.
pub data Sides { left: Set<Id>, right: Set<Id> }

pub fn Sides.note_join(edit self, parts: [Id], joined: Id) {
  if parts.any(part => @left.has(part)) { @left.add(joined) }
  if parts.any(part => @right.has(part)) { @right.add(joined) }
}

pub fn Sides.are(self, a: Id, b: Id) -> Bool {
  (@left.has(a) and @right.has(b)) or (@left.has(b) and @right.has(a))
}

// A join that failed in an earlier run. If one of its pieces has been set aside, it counts for the
// parts of that piece, once they have some of its bridge.
data RecalledFailure { sides: Sides, join: Join, failure: FailedJoin }

pub type Seams {
  pub readonly bridge_size: Size,
  pub readonly max_tries: Size,
  // There's an entry, with the earlier piece first, for each two that share a photograph.
  pub readonly between: Map<(Id, Id), Seam> = Map(),
  // How many failed joins, on any seam, have had each photograph in their bridge.
  blame: Map<Photo, Int> = Map(),
  // How many joins each piece has failed.
  misfits: Map<Id, Int> = Map(),
  recalled: List<RecalledFailure> = [],
}
  claim every method {
    @bridge_size == old @bridge_size and @max_tries == old @max_tries
  }

// The seam is between two of these pieces, which have both placed what it says they share.
pub spec fn is_true_of(pieces: Map<Id, Piece>, sides: (Id, Id), seam: Seam) -> Bool {
  sides.0 < sides.1 and pieces.has(sides.0) and pieces.has(sides.1) and every photo in seam.shared {
    is_placed_in(pieces, sides.0, photo) and is_placed_in(pieces, sides.1, photo)
  }
}

pub spec fn Seams.agree_with(self, pieces: Map<Id, Piece>) -> Bool {
  every sides, seam in @between { is_true_of(pieces, sides, seam) }
}

pub spec fn Seams.tries_left(self) -> Int {
  claim result >= 0

  @between.values().sum(seam => max(0, @max_tries - seam.tries))
}

pub fn Seams.new(bridge_size: Size, max_tries: Size) -> Seams { Seams { bridge_size, max_tries } }

// Finds the seams between the pieces of earlier runs, with the joins that are remembered to have
// failed there.
pub fn Seams.recall(edit self, past: History) {
  proved require @agree_with(past.judged.pieces)
  claim @agree_with(past.judged.pieces)

  @recalled = past.failed_joins.map(((join, failure)) => {
    RecalledFailure { sides: past.sides(join.left, join.right), join, failure }
  })

  for (join, _) in past.failed_joins { @assign_blame(join) }
  @add_earlier_pieces(past.judged.pieces, Set.of(past.judged.pieces.keys()))
}

// Finds the seams of those of `pieces` that are in `ids`, which earlier runs made.
pub fn Seams.add_earlier_pieces(edit self, pieces: Map<Id, Piece>, ids: Set<Id>) {
  proved require @agree_with(pieces) and every id in ids { pieces.has(id) }
  claim @agree_with(pieces)

  for id in ids { @add_piece(pieces, id, []) }
  for RecalledFailure { join, .. } in @recalled {
    if not ids.has(join.left) and not ids.has(join.right) { continue }
    if edit @between.get(pair(join.left, join.right)) is some(seam) {
      seam.tries = seam.tries.checked_add(1) else counts.overflow()
    }
  }

  @close_inner_seams(pieces)
}

// The joins of earlier runs that count against any of `parts` now count against `heir` too.
pub fn Seams.pass_on_failures(edit self, parts: [Id], heir: Id) {
  for edit earlier in @recalled { earlier.sides.note_join(parts, heir) }
}

// A model that's restored may cover all of those that were made in its place.
fn Seams.close_inner_seams(edit self, pieces: Map<Id, Piece>) {
  proved require @agree_with(pieces)
  claim @agree_with(pieces)

  var covers = Map<Id, Set<Id>>()
  for (a, b), seam in @between {
    if seam.shared.size == pieces[a].photos.size { covers.get_or_insert(a, Set()).add(b) }
    if seam.shared.size == pieces[b].photos.size { covers.get_or_insert(b, Set()).add(a) }
  }

  for (a, b), edit seam in @between {
    if covers.get(a) is some(around) and covers.get(b) is some(others) and around.has_any(others) {
      seam.is_nested = true
    }
  }
}

// Finds the seams of the new piece `id`. They take over from those of the pieces in `parts`, which
// it was joined from.
pub fn Seams.add_piece(edit self, pieces: Map<Id, Piece>, id: Id, parts: [Id]) {
  proved require pieces.has(id)
  proved require every sides, seam in @between {
    parts.has(sides.0) or parts.has(sides.1) or is_true_of(pieces, sides, seam)
  }

  claim @agree_with(pieces)
  claim every sides, seam in old @between {
    if not parts.has(sides.0) and not parts.has(sides.1) and sides.0 != id and sides.1 != id {
      identical(@between.get(sides), some(seam))
    }
  }

  @pass_on_failures(parts, id)
  photos = pieces[id].photos
  for other_id, other in pieces {
    invariant every sides, seam in @between {
      parts.has(sides.0) or parts.has(sides.1) or is_true_of(pieces, sides, seam)
    }

    invariant every sides, seam in old @between {
      sides.0 == id or sides.1 == id or identical(@between.get(sides), some(seam))
    }

    if other_id == id { continue }
    shared = in_both(photos, other.photos)
    if shared.is_empty() { continue }
    var seam = Seam { is_nested: shared.size == min(photos.size, other.photos.size), shared }

    for part in parts {
      earlier = @between.get(pair(part, other_id)) else continue
      seam.tried.add_all(earlier.tried)
      for failure in earlier.failures { seam.failures.push_unique(failure) }
    }

    for earlier in @recalled {
      if earlier.sides.are(id, other_id) and seam.shared.has_any(earlier.join.bridge) {
        seam.tried.add_all(earlier.join.bridge.intersection(seam.shared))
        seam.failures.push_unique(earlier.failure)
      }
    }

    @between[pair(id, other_id)] = seam
  }

  @between.retain(((first, second), _) => not parts.has(first) and not parts.has(second))
}

pub fn pair(a: Id, b: Id) -> (Id, Id) { (min(a, b), max(a, b)) }

fn in_both(a: Set<Photo>, b: Set<Photo>) -> Set<Photo> {
  if a.size <= b.size { a.intersection(b) } else { b.intersection(a) }
}

// Two pieces that have both failed again and again are left alone. Otherwise a tool that can join
// nothing would be given ever more pairs, as regrouping adds pieces.
pub fn Seams.has_given_up_on(self, a: Id, b: Id) -> Bool {
  [a, b].all(piece => (@misfits.get(piece) else 0) >= 2 * @max_tries)
}

pub spec fn Seams.has_bridge_left(self, a: Id, b: Id) -> Bool {
  @between.get(pair(a, b)) is some(seam)
    and seam.tries < @max_tries
    and seam.shared.size - seam.tried.size >= @bridge_size
}

pub fn Seams.is_worth_trying(self, a: Id, b: Id) -> Bool {
  claim if result { @has_bridge_left(a, b) }

  seam = @between.get(pair(a, b)) else return false
  if seam.is_nested or @has_given_up_on(a, b) { return false }

  // A piece never loses a photograph, so all that were tried are still shared.
  seam.tries < @max_tries and seam.shared.size - seam.tried.size >= @bridge_size
}

// Chooses the photographs by which to join two pieces that are worth trying. None has failed on
// this seam, and those that have failed least elsewhere come first.
pub fn Seams.choose_bridge(self, a: Id, b: Id) -> Set<Photo> {
  proved require @has_bridge_left(a, b)
  claim result.size == @bridge_size
  claim every photo in result { @between[pair(a, b)].shared.has(photo) }

  seam = @between[pair(a, b)]
  untried = seam.shared.difference(seam.tried).keys()
  Set.of(untried.sorted_by(photo => (@blame.get(photo) else 0, photo))[..@bridge_size])
}

pub fn Seams.record_failure(edit self, join: Join, failure: FailedJoin) {
  proved require @between.get(pair(join.left, join.right)) is some(seam) and seam.tries < @max_tries
  claim @tries_left() < (old self).tries_left()
  claim every sides, seam in old @between {
    sides == pair(join.left, join.right) or identical(@between.get(sides), some(seam))
  }

  claim every sides, seam in @between {
    (old @between).get(sides) is some(earlier) and identical(seam.shared, earlier.shared)
  }

  edit seam = @between[pair(join.left, join.right)]
  seam.tried.add_all(join.bridge)
  seam.failures.push(failure)
  seam.tries += 1
  @assign_blame(join)
}

fn Seams.assign_blame(edit self, join: Join) {
  for piece in [join.left, join.right] { @misfits.increment(piece) }
  for photo in join.bridge { @blame.increment(photo) }
}
