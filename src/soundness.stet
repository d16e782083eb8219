// Whether one of an earlier run's models can still be used.
import ./journal { File }
import ./survey { Photo, Survey, all_from }

pub type Soundness = sound(stage: Text) | unsound(Defect)

pub type Defect =
  | no_stage(Photo)
  | two_stages(Photo, Photo)
  | list_changed
  | file_changed(name: Text)
  | removed

pub fn Defect.description(self, site: Survey) -> Text {
  match self {
    :no_stage(photo) => "{site.name(photo)} now has no stage"
    :two_stages(a, b) => "{site.name(a)} and {site.name(b)} are now of different stages"
    :list_changed => "its placed.txt is missing, unreadable or changed"
    :file_changed(name) => "its {name} is missing, or has changed size"
    :removed => "--clean has removed its model"
  }
}

// `listed` is what the model's placed.txt lists now. `sizes` has each file that the model had when
// its job ended, with the size that it has now.
pub fn check(
  site: Survey,
  photos: Set<Photo>,
  listed: Set<Photo>?,
  sizes: [(File, Int?)],
) -> Soundness {
  spec is_whole = listed == photos and every found in sizes { found.1 == found.0.size }
  claim if result is :sound(stage) { all_from(site.stages, photos, stage) and is_whole }

  // Nothing else sets a model aside.
  claim every stage: Text {
    if all_from(site.stages, photos, stage) and is_whole { result is :sound(_) }
  }

  by_stages = check_stages(site, photos)
  if by_stages is :unsound(_) { return by_stages }
  if listed != photos { return :unsound(:list_changed) }
  for (file, size) in sizes {
    if size != file.size { return :unsound(:file_changed(name: file.name)) }
  }

  by_stages
}

// This is all that can be asked of a model that has been removed, since it has no files to look at.
pub fn check_stages(site: Survey, photos: Set<Photo>) -> Soundness {
  first = photos.key_at(0)
  for photo in photos {
    if not site.has_stage(photo) { return :unsound(:no_stage(photo)) }
    if site.stages[photo] != site.stages[first] { return :unsound(:two_stages(first, photo)) }
  }

  :sound(stage: site.stages[first])
}
