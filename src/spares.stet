// Finds the pieces that --clean removed because larger ones had all of their photographs.
import ./journal { Entry }
import ./ledger { Id, Piece }
import ./lineage { Heirs, Lineage }
import ./soundness
import ./survey { Photo, Survey }

// `builds` has what each build that went into the spare placed, but for any that's also in a piece
// or in a later spare.
pub data Spare { piece: Piece, builds: Map<Id, Set<Photo>> }

// Returns the spares that the record notes, and whose photographs are all still in the models that
// were reported then. Any other is set aside, which lets its jobs be run again.
pub fn find(site: Survey, entries: [Entry], made: Lineage, pieces: [Id]) -> Map<Id, Spare> {
  var found = Map<Id, Spare>(), held = made.parts_of(pieces)

  // The models that cover a spare may have become spares later, so this goes backward.
  for _, entry in reverse entries {
    :cleaned(cleaning) = entry else continue
    if cleaning.spares.is_empty() { continue }
    var covered = Set<Photo>()
    for id in cleaning.reported {
      if held.has(id) { covered.add_all(made.photos_of(id)) }
    }

    for journal.Spare { id } in cleaning.spares {
      photos = made.photos_of(id)
      if held.has(id) or not made.removed.has(id) or not covered.has_all(photos) { continue }
      :sound(stage) = soundness.check_stages(site, photos) else continue
      var builds = Map<Id, Set<Photo>>()
      for part in made.parts_of([id]) {
        if held.add(part) and made.origins[part] is :built(placed) { builds[part] = placed }
      }

      found[id] = Spare { piece: Piece { stage, photos }, builds }
    }
  }

  found
}

// What an earlier run built in a spare's place stands for it too. That may be a spare in turn, so
// this goes backward.
pub fn add_heirs(edit heirs: Heirs, entries: [Entry], made: Lineage, found: Map<Id, Spare>) {
  for _, entry in reverse entries {
    if entry is :build(build) and build.remakes is some(spare) and found.has(spare) {
      for part in made.parts_of([spare]) { heirs.share(part, build.id) }
    }
  }
}
