import ./sites

// Numbers of matches on each side of 20 times one another, up to the largest that's allowed.
const strengths: List<Int> = [
  1, 2, 19, 20, 39, 40, 399, 400, 214_748_364, 214_748_365, 4_294_967_295,
]

type Shot = Int where 0 <= it < 7
type Strength = Int where 0 <= it < 11

// The photographs that `start` is linked to within its stage, by rows of at least `least` matches.
fn linked(stages: [Text], rows: [(Int, Int, Int)], start: Int, least: Int) -> Set<Int> {
  graph.reachable([start], at => rows.filter_map(((a, b, matches)) => {
    if matches < least or stages[a] != stages[b] { return none }
    if a == at { b } else if b == at { a } else { none }
  }))
}

test "just the overlaps that a far stronger chain links are ignored, and none is cut off" (
  drawn: List<(Shot, Shot, Strength)>,
  odd_one: Shot?,
) {
  stages = List<Text>.filled_by(7, photo => if photo == odd_one { "II" } else { "I" })
  rows = drawn.map(((a, b, strength)) => (Int(a), Int(b), strengths[strength]))
  survey = sites.survey_of(stages, rows)
  for photo in 0..7 {
    for other in 0..7 {
      between = rows.filter(((a, b, _)) => (a, b) == (photo, other) or (b, a) == (photo, other))
      most = between.map(row => row.2).max() else continue
      is_kept =
        stages[photo] == stages[other] and not linked(stages, rows, photo, 20 * most).has(other)
      expect survey.overlaps_of(photo).count(overlap => overlap.other == other) == Int(is_kept)
    }

    area = graph.reachable(
      [photo],
      at => survey.overlaps_of(Photo(at)).map(overlap => Int(overlap.other)),
    )
    expect area == linked(stages, rows, photo, 1)
  }
}

// Groups, retries and weak links all go by the survey alone.
test "a survey with chance matches is the same as one that doesn't list them" (
  chance_pairs: List<(sites.Spot, sites.Spot, u8)>,
) {
  // Each photograph has 300 matches with the next, so up to 15 are too few.
  var rows = sites.walk(71)
  for (a, b, at) in chance_pairs {
    if (a - b).abs() > 3 { rows.insert(at % rows.size, (a, b, 1 + at % 15)) }
  }

  expect sites.survey_of(List<Text>.filled(71, "I"), rows) == sites.trench(71)
}
