// What's known before any model is built: the photographs, their digging stages and their overlaps.
import csv
import unicode
import ./chance { Pair }

// A photograph's position in the list of photographs.
pub type Photo = Size

pub data Overlap { other: Photo, matches: u32 }

pub type Survey {
  names: Set<Text> = Set(),
  pub readonly longest_name_size: Size = 0,
  // Each photograph's stage, which is empty if it wasn't recorded.
  pub readonly stages: List<Text> = [],
  overlaps: List<List<Overlap>> = [],
  pub readonly overlaps_across_stages: Int = 0,
}
  claim @names.size == @stages.size and @overlaps.size == @stages.size

  // A cell that only looks empty never counts as a stage, since it could stand for any of them.
  claim every stage in @stages { stage.is_empty() or not stage.is_blank() }

  // Only overlaps within a recorded stage are kept, so nothing that follows them can leave it.
  claim every photo, around in @overlaps {
    every overlap in around {
      is_from(@stages, photo, @stages[photo]) and is_from(@stages, overlap.other, @stages[photo])
    }
  }

// The photograph is listed, and was recorded as being from this stage.
pub spec fn is_from(stages: [Text], photo: Int, stage: Text) -> Bool {
  0 <= photo < stages.size and stages[photo] == stage and not stage.is_empty()
}

pub spec fn all_from(stages: [Text], photos: Set<Photo>, stage: Text) -> Bool {
  every photo in photos { is_from(stages, photo, stage) }
}

pub data InvalidRow { line: Int, problem: Text }

InvalidRow is Shown {
  fn text(self) -> Text { "line {@line}: {@problem}" }
}

data PhotoRow { photo: Text, stage: Text }
data OverlapRow { first: Text, second: Text, matches: u32 }
PhotoRow is csv.Csv
OverlapRow is csv.Csv

const trimmed = csv.RecordOptions { trim_cells: true }

// Reads a CSV file with the columns `photo` and `stage`.
pub fn Survey.of_photos(text: Str) -> Survey {
  var survey = Survey {}, reader = csv.named_reader(text, ',')
  while reader.next() {
    row = reader.decode<PhotoRow>(trimmed)
    (photo, stage, line) = (without_spaces(row.photo), without_spaces(row.stage), reader.line)
    if photo.is_empty() {
      fail InvalidRow { line, problem: "the photograph has no name" }
    }

    // The tool is given names one to a line, and stages are printed.
    if has_control_char(row.photo) or has_control_char(row.stage) {
      fail InvalidRow { line, problem: "a name can't have a control character" }
    }

    if not survey.names.add(photo) { fail InvalidRow { line, problem: "{photo} is listed twice" } }
    survey.longest_name_size = max(survey.longest_name_size, photo.size)
    survey.stages.push(stage)
    survey.overlaps.push([])
  }

  survey
}

// The CSV reader only trims ASCII spaces, and a Japanese keyboard types full-width ones.
fn without_spaces(cell: Str) -> Str {
  claim result.is_empty() or not result.is_blank()

  text = unicode.trim(cell)
  if text.is_blank() { "" } else { text }
}

fn has_control_char(text: Str) -> Bool { text.chars.any(char => char.is_unsafe_to_print()) }

// Reads a CSV file with the columns `first`, `second` and `matches`. A pair that's listed more than
// once, in either order, counts once with its highest number. Chance matches are left out.
pub fn Survey.with_overlaps(take self, text: Str) -> Survey {
  var strongest = Map<(Photo, Photo), u32>(), reader = csv.named_reader(text, ',')
  while reader.next() {
    row = reader.decode<OverlapRow>(trimmed)
    first = @listed(without_spaces(row.first), reader.line)
    second = @listed(without_spaces(row.second), reader.line)
    if first == second or row.matches == 0 { continue }
    edit matches = strongest.get_or_insert((min(first, second), max(first, second)), 0)
    matches = max(matches, row.matches)
  }

  var pairs = List<Pair>()
  for (first, second), matches in strongest {
    if not @has_stage(first) or not @has_stage(second) { continue }
    if @stages[first] == @stages[second] {
      pairs.push(Pair { first, second, matches, position: pairs.size })
    } else {
      @overlaps_across_stages += 1
    }
  }

  for Pair { first, second, matches, .. } in chance.leave_out(pairs) {
    @overlaps[first].push(Overlap { other: second, matches })
    @overlaps[second].push(Overlap { other: first, matches })
  }

  self
}

fn Survey.listed(self, name: Str, line: Int) -> Photo {
  @find(name) else fail InvalidRow { line, problem: "{name} isn't in the list of photographs" }
}

pub spec fn Survey.has_overlap(self, photo: Int) -> Bool {
  @overlaps.get(photo) is some(around) and around.size > 0
}

pub fn Survey.size(self) -> Size { @stages.size }
pub fn Survey.find(self, name: Str) -> Photo? { Photo(try @names.position(name)) }
pub fn Survey.name(self, photo: Photo) -> Str { @names.key_at(photo) }
pub fn Survey.has_stage(self, photo: Photo) -> Bool { not @stages[photo].is_empty() }
pub fn Survey.overlaps_of(self, photo: Photo) -> [Overlap] { @overlaps[photo] }
