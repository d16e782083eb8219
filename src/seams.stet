// Where pieces meet: the photographs that each two have in common, and how joining them has gone.
import ./ledger { Id, Piece }
import ./survey { Photo }

pub data Seam { shared: Set<Photo>, has_failed: Bool = false }

pub type Seams {
  // There's an entry, with the earlier piece first, for each two that share a photograph.
  pub readonly between: Map<(Id, Id), Seam> = Map(),
  // The pieces that lie wholly inside another, so that joining them would add nothing.
  spares: Set<Id> = Set(),
}

pub fn Seams.new() -> Seams { Seams {} }

// Finds the seams of the new piece `id`, and forgets those of any that it was joined from.
pub fn Seams.add_piece(edit self, pieces: Map<Id, Piece>, id: Id) {
  @between.retain(((first, second), _) => pieces.has(first) and pieces.has(second))
  photos = pieces[id].photos
  for other_id, other in pieces {
    if other_id == id { continue }
    shared = in_both(photos, other.photos)
    if shared.is_empty() { continue }

    // Of two pieces with the same photographs, the newer is kept, since it may fit better.
    if shared.size == other.photos.size {
      @spares.add(other_id)
    } else if shared.size == photos.size {
      @spares.add(id)
    }

    @between[pair(id, other_id)] = Seam { shared }
  }
}

fn pair(a: Id, b: Id) -> (Id, Id) { (min(a, b), max(a, b)) }

fn in_both(a: Set<Photo>, b: Set<Photo>) -> Set<Photo> {
  if a.size <= b.size { a.intersection(b) } else { b.intersection(a) }
}

pub fn Seams.is_worth_trying(self, a: Id, b: Id, bridge_size: Size) -> Bool {
  seam = @between.get(pair(a, b)) else return false
  not @spares.has(a)
    and not @spares.has(b)
    and not seam.has_failed
    and seam.shared.size >= bridge_size
}

// Chooses the photographs by which to join two pieces that are worth trying.
pub fn Seams.choose_bridge(self, a: Id, b: Id, bridge_size: Size) -> Set<Photo> {
  Set.of(@between[pair(a, b)].shared.keys().sorted()[..bridge_size])
}

pub fn Seams.record_failure(edit self, a: Id, b: Id) { @between[pair(a, b)].has_failed = true }
