// Judges the models that earlier runs made, by the survey as it's now given.
import ./journal { Entry, File }
import ./ledger { Id, Piece }
import ./lineage { Heirs, Lineage, is_recorded }
import ./soundness { Defect }
import ./spares { Spare }
import ./survey { Photo, Survey, all_from }

pub data Judgment {
  // The sound models that haven't been joined into a sound one. The run goes on from these.
  pieces: Map<Id, Piece> = Map(),
  spares: Map<Id, Spare> = Map(),
  // The models that aren't sound, whose jobs are forgotten. One that has been removed is only set
  // aside if it isn't a spare, and isn't part of a piece or a spare.
  set_aside: Map<Id, Defect> = Map(),
  // The set-aside models that aren't part of a piece or a spare. Only these cost the run anything,
  // so only for these does the log say why.
  lost: Set<Id> = Set(),
  heirs: Heirs = Heirs {},
}

// A correction may restore a set-aside model, so cleaning keeps it unless its removal has begun.
pub fn Judgment.must_keep(self, model: Id) -> Bool {
  @set_aside.get(model) is some(defect) and defect is not :removed
}

// `read_placed` returns what a model's placed.txt lists now, and `file_size` the size that one of
// its files has now.
pub fn judge<E>(
  site: Survey,
  entries: [Entry],
  read_placed: fn(Id) -> Set<Photo>? fails E,
  file_size: fn(Id, Str) -> Int? fails E,
) -> Judgment {
  claim if succeeds {
    every _, piece in result.pieces { all_from(site.stages, piece.photos, piece.stage) }
  }

  // What a job left is never used unless its model was accepted.
  claim if succeeds {
    every id, _ in result.pieces { is_recorded(entries, id) }
  }

  // Nor is a model that --clean may have begun to remove.
  claim if succeeds {
    every id, _ in result.pieces {
      every entry in entries { not entry.removals().has(id) }
    }
  }

  made = Lineage(site, entries)
  (pieces, defects) = inspect(site, made, read_placed, file_size)
  found = spares.find(site, entries, made, pieces.keys())
  holders = pieces.keys() + found.keys()
  held = made.parts_of(holders)
  set_aside = defects.filter((id, defect) => defect is not :removed or not held.has(id))
  lost = Set.of(set_aside.keys()).difference(held)

  var heirs = Heirs.of_parts(made, holders)
  spares.add_heirs(edit heirs, entries, made, found)
  heirs.fall_back_on_parts(made, lost)
  Judgment { pieces, spares: found, set_aside, lost, heirs }
}

// Returns the sound models that haven't been joined into a sound one, and the defect of each model
// that isn't sound.
fn inspect<E>(
  site: Survey,
  made: Lineage,
  read_placed: fn(Id) -> Set<Photo>? fails E,
  file_size: fn(Id, Str) -> Int? fails E,
) -> (Map<Id, Piece>, Map<Id, Defect>) {
  var pieces = Map<Id, Piece>(), defects = Map<Id, Defect>(), in_pieces = Set<Id>()

  // A join comes after its parts, so going backward settles it before them.
  for _, id in reverse made.origins.keys() {
    if made.removed.has(id) {
      defects[id] = :removed
      continue
    }

    (photos, listed) = (made.photos_of(id), read_placed(id))
    files: [File] = made.files.get(id) else []
    sizes = files.map(file => (copy file, file_size(id, file.name)))
    match soundness.check(site, photos, listed, sizes) {
      :unsound(defect) => defects[id] = defect
      :sound(stage) => if not in_pieces.has(id) {
        pieces[id] = Piece { stage, photos }
        in_pieces.add_all(made.parts_of([id]))
      }
    }
  }

  (pieces, defects)
}
