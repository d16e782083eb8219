// Judges the models that earlier runs made, by the survey as it's now given.
import ./journal { Cleaning, Entry, File }
import ./ledger { Id, Piece }
import ./lineage { Lineage, is_recorded }
import ./soundness { Defect, check, check_stages }
import ./survey { Photo, Survey, all_from }

pub data Judgment {
  // The sound models that haven't been joined into a sound one. The run goes on from these.
  pieces: Map<Id, Piece> = Map(),
  // The pieces that were removed because others had all of their photographs, and still have.
  spares: Map<Id, Spare> = Map(),
  // The models that aren't sound or spare, and haven't been joined into one that is.
  set_aside: Map<Id, Defect> = Map(),
  // The models that aren't sound, even inside one that is, unless their removal has begun. A
  // correction may restore them, so cleaning leaves them alone.
  to_keep: Set<Id> = Set(),
  // The stage of each build that's sound, or that was removed and isn't set aside.
  build_stages: Map<Id, Text> = Map(),
  // For each model, the pieces and spares that it is or has been joined into. One that's set aside
  // has those of its parts, and a spare also has those of the builds that made it again.
  heirs: Map<Id, Set<Id>> = Map(),
}

// `parts` are the spare and all that was joined into it. `builds` has what each build among them
// placed, but for any that's also in a piece or in a later spare.
pub data Spare { piece: Piece, parts: Set<Id>, builds: Map<Id, Set<Photo>> }

// `read_placed` returns what a model's placed.txt lists now, and `file_size` the size that one of
// its files has now.
pub fn judge<E>(
  site: Survey,
  entries: [Entry],
  read_placed: fn(Id) -> Set<Photo>? fails E,
  file_size: fn(Id, Str) -> Int? fails E,
) -> Judgment {
  claim if succeeds {
    every _, piece in result.pieces { all_from(site.stages, piece.photos, piece.stage) }
  }

  // What a job left is never used unless its model was accepted.
  claim if succeeds {
    every id, _ in result.pieces { is_recorded(entries, id) }
  }

  // Nor is a model that --clean may have begun to remove.
  claim if succeeds {
    every id, _ in result.pieces {
      every entry in entries { not entry.removals().has(id) }
    }
  }

  made = Lineage(site, entries)
  var judged = Judgment {}

  // A join comes after its parts, so going backward settles it before them.
  for _, id in reverse made.origins.keys() {
    is_joined = judged.heirs.has(id)
    if made.removed.has(id) and not is_joined {
      judged.set_aside[id] = :removed
    } else if not made.removed.has(id) or made.origins[id] is :built(_) {
      photos = made.photos_of(id)
      verdict = if made.removed.has(id) {
        check_stages(site, photos)
      } else {
        recorded: [File] = made.files.get(id) else []
        check(
          site,
          photos,
          read_placed(id),
          recorded.map(file => (copy file, file_size(id, file.name))),
        )
      }

      match verdict {
        :sound(stage) => {
          if made.origins[id] is :built(_) { judged.build_stages[id] = stage }
          if not is_joined {
            judged.pieces[id] = Piece { stage, photos }
            judged.heirs[id] = Set.of([id])
          }
        }
        :unsound(defect) => {
          if not made.removed.has(id) { judged.to_keep.add(id) }
          if not is_joined { judged.set_aside[id] = defect }
        }
      }
    }

    if made.origins[id] is :joined(left, right) {
      for part in [left, right] { inherit(edit judged.heirs, part, id) }
    }
  }

  // The models that cover a spare may have become spares later, so this goes backward too.
  for _, entry in reverse entries {
    if entry is :cleaned(cleaning) { judged.keep_spares(site, made, cleaning) }
  }

  // What's built in a spare's place stands for it too, and may be a spare in turn.
  for _, entry in reverse entries {
    if entry is :build(build)
        and build.remakes is some(id)
        and judged.spares.get(id) is some(spare) {
      for part in spare.parts { inherit(edit judged.heirs, part, build.id) }
    }
  }

  for id, origin in made.origins {
    if origin is :joined(left, right) and judged.set_aside.has(id) {
      for part in [left, right] { inherit(edit judged.heirs, id, part) }
    }
  }

  judged
}

// Setting a spare aside forgets its jobs, and lets them be run again. That's only needed once the
// models that were reported no longer have all of its photographs.
fn Judgment.keep_spares(edit self, site: Survey, made: Lineage, cleaning: Cleaning) {
  claim identical(@pieces, old @pieces)

  if cleaning.spares.is_empty() { return }
  var covered = Set<Photo>()
  for id in cleaning.reported {
    if not @set_aside.has(id) { covered.add_all(made.photos_of(id)) }
  }

  for spare in cleaning.spares {
    photos = made.photos_of(spare.id)
    if @set_aside.get(spare.id) != :removed or not covered.has_all(photos) { continue }
    :sound(stage) = check_stages(site, photos) else continue
    parts = made.parts_of([spare.id])
    var builds = Map<Id, Set<Photo>>()
    for part in parts {
      _ = @set_aside.swap_remove(part)
      if made.origins[part] is :built(placed) {
        if made.removed.has(part) { @build_stages[part] = stage }
        if not @heirs.has(part) { builds[part] = placed }
      }

      @heirs.get_or_insert(part, Set()).add(spare.id)
    }

    @spares[spare.id] = Spare { piece: Piece { stage, photos }, parts, builds }
  }
}

fn inherit(edit heirs: Map<Id, Set<Id>>, model: Id, from: Id) {
  pieces = copy (heirs.get(from) else return)
  heirs.get_or_insert(model, Set()).add_all(pieces)
}
