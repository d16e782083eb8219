// What the record says of the models that earlier runs made: how each was made, and from what.
import ./journal { Entry, File }
import ./ledger { Id }
import ./survey { Photo, Survey }

// The survey lacks a photograph that a model has, so it's probably the wrong one.
pub data Unlisted { name: Text, job: Id }

Unlisted is Shown {
  fn text(self) -> Text {
    "{@name} is in job {@job}'s model, but isn't listed. To withdraw it, blank its stage"
  }
}

pub type Origin = built(Set<Photo>) | joined(Id, Id)

pub data Lineage {
  // These are in the order in which the jobs ended, so a join comes after its parts.
  origins: Map<Id, Origin>,
  // The files that each model had when its job ended, where those were recorded.
  files: Map<Id, List<File>>,
  // The jobs whose models --clean may have begun to remove.
  removed: Set<Id>,
}

pub spec fn is_recorded(entries: [Entry], model: Id) -> Bool {
  any entry in entries { entry.is_model(model) }
}

pub fn Lineage.new(site: Survey, entries: [Entry]) -> Lineage {
  claim if succeeds {
    every id, _ in result.origins { is_recorded(entries, id) }
  }

  var origins = Map<Id, Origin>(), files = Map<Id, List<File>>()
  for entry in entries {
    if entry is :build(build) and build.setback is none {
      photos = build.placed.map(name => site.find(name) else fail Unlisted { name, job: build.id })
      origins[build.id] = :built(Set.of(photos))
      if build.files is some(had) { files[build.id] = had }
    } else if entry is :join(join) and join.setback is none {
      origins[join.id] = :joined(join.left, join.right)
      if join.files is some(had) { files[join.id] = had }
    }
  }

  Lineage { origins, files, removed: Set.of(entries.flat_map(entry => entry.removals())) }
}

// A join was only accepted with exactly the photographs of its parts.
pub fn Lineage.photos_of(self, model: Id) -> Set<Photo> {
  var photos = Set<Photo>()
  for part in @parts_of([model]) {
    if @origins[part] is :built(placed) { photos.add_all(placed) }
  }

  photos
}

// These models, and all that have been joined into them.
pub fn Lineage.parts_of(self, models: [Id]) -> Set<Id> {
  var parts = Set.of(models), searched = 0
  while searched < parts.size {
    if @origins[parts.key_at(searched)] is :joined(left, right) { parts.extend([left, right]) }
    searched += 1
  }

  parts
}

// For each model, the pieces and spares that now stand for it. Its failed joins count for them.
pub data Heirs { by_model: Map<Id, Set<Id>> = Map() }

// Each of `holders` stands for itself, and for all that have been joined into it.
pub fn Heirs.of_parts(made: Lineage, holders: [Id]) -> Heirs {
  var heirs = Heirs {}
  for holder in holders {
    for part in made.parts_of([holder]) { heirs.by_model.get_or_insert(part, Set()).add(holder) }
  }

  heirs
}

pub fn Heirs.of(self, model: Id) -> Set<Id> { @by_model.get(model) else Set() }

// Whatever stands for `other` now stands for `model` too.
pub fn Heirs.share(edit self, model: Id, other: Id) {
  theirs = @of(other)
  @by_model.get_or_insert(model, Set()).add_all(theirs)
}

// What's left of the parts of a model that's `lost` stands for it.
pub fn Heirs.fall_back_on_parts(edit self, made: Lineage, lost: Set<Id>) {
  for id, origin in made.origins {
    if origin is :joined(left, right) and lost.has(id) {
      for part in [left, right] { @share(id, part) }
    }
  }
}
