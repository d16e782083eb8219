// Surveys for the tests. Photograph number n is named pn.
import ./survey { Survey }

pub fn survey_of(stages: [Text], overlaps: [(Int, Int, Int)]) -> Survey {
  Survey.of_photos(photos_csv(stages)).with_overlaps(overlaps_csv(overlaps)) catch e {
    panic("a test's survey is invalid: {e}")
  }
}

pub fn photos_csv(stages: [Text]) -> Text {
  var text = "photo,stage\n"
  for photo, stage in stages { text.add("p{photo},{stage}\n") }
  text
}

pub fn overlaps_csv(overlaps: [(Int, Int, Int)]) -> Text {
  var text = "first,second,matches\n"
  for (first, second, matches) in overlaps { text.add("p{first},p{second},{matches}\n") }
  text
}

// The overlaps of a walk along a trench, where each photograph overlaps the next three.
pub fn walk(size: Int) -> List<(Int, Int, Int)> {
  var overlaps = List<(Int, Int, Int)>()
  for photo in 0..size {
    for step in 1..=3 {
      if photo + step < size { overlaps.push((photo, photo + step, 300 / step)) }
    }
  }

  overlaps
}

pub fn trench(size: Size) -> Survey { survey_of(List<Text>.filled(size, "I"), walk(size)) }

// An irregular site for generated tests: a walk with gaps, extra overlaps and changes of stage.
pub data RoughSite {
  size: Spot,
  gaps: List<Spot>,
  extra_overlaps: List<(Spot, Spot, u8)>,
  changes: List<Spot>,
}

pub type Spot = Int where 0 <= it <= 70

pub fn RoughSite.survey(self) -> Survey {
  stage_names: [Text] = ["I", "II", "I", ""]
  stages = List<Text>.filled_by(@size, photo => stage_names[@changes.count(at => at <= photo) % 4])
  survey_of(stages, @overlaps())
}

pub fn RoughSite.overlaps(self) -> List<(Int, Int, Int)> {
  var overlaps = walk(@size).filter(((a, b, _)) => not @gaps.any(gap => a < gap <= b))

  // Beside the walk's 300 matches, up to 15 would be ignored, and leave the site regular.
  for (a, b, matches) in @extra_overlaps {
    if a < @size and b < @size { overlaps.push((a, b, 15 + Int(matches))) }
  }

  overlaps
}
