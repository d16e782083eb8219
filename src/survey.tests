import graph
import ./sites

const photos = "photo,stage,camera\na,I,x\nb, I ,x\nc,II,x\nd,,x\ne,,x\n"

fn with_rows(rows: Str) -> Survey {
  Survey.of_photos(photos).with_overlaps("first,second,matches\n{rows}")
}

test "an overlap goes both ways, and a repeated one counts once" {
  survey = with_rows("a,b,10\nb,a,30\na,b,20\n")
  expect survey.overlaps_of(0) == [Overlap { other: 1, matches: 30 }]
  expect survey.overlaps_of(1) == [Overlap { other: 0, matches: 30 }]
}

test "only a real overlap within a known stage is kept" {
  survey = with_rows("a,c,99\na,a,5\na,b,0\nd,e,7\na,d,7\n")
  for photo in 0..survey.size() { expect survey.overlaps_of(photo).is_empty() }
  expect survey.overlaps_across_stages == 1
}

test "full-width spaces around a name or a stage are ignored too" {
  survey = Survey.of_photos("photo,stage\na\u{3000},第1面\u{3000}\nb,\u{3000}第1面\n")
    .with_overlaps("first,second,matches\na\u{3000},b,9\n")
  expect survey.stages == ["第1面", "第1面"] and survey.name(0) == "a"
  expect survey.overlaps_of(0) == [Overlap { other: 1, matches: 9 }]
  expect Survey.of_photos("photo,stage\n\u{3000},I\n") fails InvalidRow { line: 2, .. }
}

type Few = Int where 0 <= it <= 4
type Stage = upper | lower | unrecorded

test "a survey agrees with its rows, in any order" (
  stages: [Stage; 5],
  rows: List<(Few, Few, Few)>,
) {
  names: List<Text> = stages.map(stage => if stage is :unrecorded { "" } else { "{stage.name}" })
  survey = sites.survey_of(names, rows.map(((a, b, matches)) => (Int(a), Int(b), Int(matches))))
  expect survey.stages == names
  for photo in 0..5 {
    expect survey.name(photo) == "p{photo}" and survey.find("p{photo}") == photo
    for other in 0..5 {
      most = rows
          .filter(((a, b, _)) => (a, b) == (photo, other) or (b, a) == (photo, other))
          .map(row => row.2)
          .max()
        else 0
      is_kept = photo != other
        and most > 0
        and stages[photo] == stages[other]
        and stages[photo] != :unrecorded
      kept = survey.overlaps_of(photo).filter(overlap => overlap.other == other)
      expect kept.size == Int(is_kept) and kept.all(overlap => overlap.matches == most)
    }
  }
}

// Numbers of matches on each side of 20 times one another, up to the largest that's allowed.
const strengths: List<Int> = [
  1, 2, 19, 20, 39, 40, 399, 400, 214_748_364, 214_748_365, 4_294_967_295,
]

type Shot = Int where 0 <= it < 7
type Strength = Int where 0 <= it < 11

// The photographs that `start` is linked to within its stage, by rows of at least `least` matches.
fn linked(stages: [Text], rows: [(Int, Int, Int)], start: Int, least: Int) -> Set<Int> {
  graph.reachable([start], at => rows.filter_map(((a, b, matches)) => {
    if matches < least or stages[a] != stages[b] { return none }
    if a == at { b } else if b == at { a } else { none }
  }))
}

test "just the overlaps that a far stronger chain links are ignored, and none is cut off" (
  drawn: List<(Shot, Shot, Strength)>,
  odd_one: Shot?,
) {
  stages = List<Text>.filled_by(7, photo => if photo == odd_one { "II" } else { "I" })
  rows = drawn.map(((a, b, strength)) => (Int(a), Int(b), strengths[strength]))
  survey = sites.survey_of(stages, rows)
  for photo in 0..7 {
    for other in 0..7 {
      between = rows.filter(((a, b, _)) => (a, b) == (photo, other) or (b, a) == (photo, other))
      most = between.map(row => row.2).max() else continue
      is_kept =
        stages[photo] == stages[other] and not linked(stages, rows, photo, 20 * most).has(other)
      expect survey.overlaps_of(photo).count(overlap => overlap.other == other) == Int(is_kept)
    }

    area = graph.reachable(
      [photo],
      at => survey.overlaps_of(Photo(at)).map(overlap => Int(overlap.other)),
    )
    expect area == linked(stages, rows, photo, 1)
  }
}

// Groups, retries and weak links all go by the survey alone.
test "a survey with chance matches is the same as one that doesn't list them" (
  chance_pairs: List<(sites.Spot, sites.Spot, u8)>,
) {
  // Each photograph has 300 matches with the next, so up to 15 are too few.
  var rows = sites.walk(71)
  for (a, b, at) in chance_pairs {
    if (a - b).abs() > 3 { rows.insert(at % rows.size, (a, b, 1 + at % 15)) }
  }

  expect sites.survey_of(List<Text>.filled(71, "I"), rows) == sites.trench(71)
}

test "a mistake is reported with its line" {
  expect Survey.of_photos("photo,stage\na,I\na,II\n") fails InvalidRow {
    line: 3,
    problem: "a is listed twice",
  }

  expect Survey.of_photos("photo,stage\n,I\n") fails InvalidRow { line: 2, .. }
  expect Survey.of_photos("photo,stage\n\"a\nb\",I\n") fails InvalidRow { line: 2, .. }
  expect Survey.of_photos("photo\na\n") fails csv.RecordError { column: "stage", .. }
  expect with_rows("a,b,1\na,z,1\n") fails InvalidRow {
    line: 3,
    problem: "z isn't in the list of photographs",
  }

  expect with_rows("a,b,-1\n") fails csv.RecordError { column: "matches", line: 2, .. }
}
