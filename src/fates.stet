// What has become of each photograph.
import ./ledger { Id, Piece, is_placed }
import ./planner { Setback }
import ./survey { Photo, Survey }

pub type Fate = placed(Id) | left_out(Reason)

pub type Reason =
  | no_stage
  | no_overlap
  | not_placed(job: Id)
  | build_failed(job: Id, setback: Setback)
  | not_reached

pub fn Reason.description(self) -> Text {
  claim not result.is_empty()

  match self {
    :no_stage => "its digging stage isn't recorded"
    :no_overlap => "it overlaps no other photograph of its stage"
    :not_placed(_) => "the tool couldn't place it"
    :build_failed(_, setback) => "its build failed: {setback.description}"
    :not_reached => "the run stopped before it was built"
  }
}

// The latest job that tried the photograph, whose log may say more.
pub fn Reason.job(self) -> Id? {
  match self {
    :not_placed(job) | :build_failed(job, _) => job
    :no_stage | :no_overlap | :not_reached => none
  }
}

// Returns a fate for each photograph, in the survey's order. `misses` says why builds left
// photographs out.
pub fn list(site: Survey, pieces: Map<Id, Piece>, misses: Map<Photo, Reason>) -> List<Fate> {
  claim result.size == site.size() and agree_with(pieces, result)
  claim every photo, fate in result { is_true(site, pieces, misses, photo, fate) }

  List<Fate>.filled_by(site.size(), photo => {
    if home(pieces, photo) is some(id) { return :placed(id) }
    if not site.has_stage(photo) { return :left_out(:no_stage) }
    if site.overlaps_of(photo).is_empty() { return :left_out(:no_overlap) }
    :left_out(misses.get(photo) else :not_reached)
  })
}

// A photograph is placed in its home, and is left out only if no piece has placed it.
pub spec fn agree_with(pieces: Map<Id, Piece>, all_fates: [Fate]) -> Bool {
  every photo, fate in all_fates {
    match fate {
      :placed(id) => is_largest_with(pieces, id, photo)
      :left_out(_) => every _, piece in pieces { not piece.photos.has(photo) }
    }
  }
}

pub spec fn is_true(
  site: Survey,
  pieces: Map<Id, Piece>,
  misses: Map<Photo, Reason>,
  photo: Photo,
  fate: Fate,
) -> Bool {
  match fate {
    :placed(id) => is_largest_with(pieces, id, photo)
    :left_out(reason) => not is_placed(pieces, photo) and is_reason_for(site, misses, photo, reason)
  }
}

spec fn is_largest_with(pieces: Map<Id, Piece>, id: Id, photo: Int) -> Bool {
  pieces.get(id) is some(piece) and piece.photos.has(photo) and every other_id, other in pieces {
    if other.photos.has(photo) {
      other.photos.size < piece.photos.size
        or (other.photos.size == piece.photos.size and other_id <= id)
    }
  }
}

// What the survey lacks comes first, and then what the latest build did with the photograph.
spec fn is_reason_for(
  site: Survey,
  misses: Map<Photo, Reason>,
  photo: Int,
  reason: Reason,
) -> Bool {
  0 <= photo < site.size()
    and if site.stages[photo] == "" {
      reason is :no_stage
    } else if not site.has_overlap(photo) {
      reason is :no_overlap
    } else if misses.get(photo) is some(miss) {
      reason == miss
    } else {
      reason is :not_reached
    }
}

// A photograph's home is the largest piece that has placed it, or the newest of those that tie.
fn home(pieces: Map<Id, Piece>, photo: Photo) -> Id? {
  holders = pieces.keys().filter(id => pieces[id].photos.has(photo))
  holders.max_by(id => rank(pieces, id))
}

fn rank(pieces: Map<Id, Piece>, id: Id) -> (Int, Id) { (pieces[id].photos.size, id) }

pub fn outranks(pieces: Map<Id, Piece>, a: Id, b: Id) -> Bool {
  proved require pieces.has(a) and pieces.has(b)

  rank(pieces, a) > rank(pieces, b)
}
