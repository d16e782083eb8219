import ./sites

const photos = "photo,stage,camera\na,I,x\nb, I ,x\nc,II,x\nd,,x\ne,,x\n"

fn with_rows(rows: Str) -> Survey {
  Survey.of_photos(photos).with_overlaps("first,second,matches\n{rows}")
}

test "an overlap goes both ways, and a repeated one counts once" {
  survey = with_rows("a,b,10\nb,a,30\na,b,20\n")
  expect survey.overlaps_of(0) == [Overlap { other: 1, matches: 30 }]
  expect survey.overlaps_of(1) == [Overlap { other: 0, matches: 30 }]
}

test "only a real overlap within a known stage is kept" {
  survey = with_rows("a,c,99\na,a,5\na,b,0\nd,e,7\na,d,7\n")
  for photo in 0..survey.size() { expect survey.overlaps_of(photo).is_empty() }
  expect survey.overlaps_across_stages == 1
}

test "full-width spaces around a name or a stage are ignored too" {
  survey = Survey.of_photos("photo,stage\na\u{3000},第1面\u{3000}\nb,\u{3000}第1面\n")
    .with_overlaps("first,second,matches\na\u{3000},b,9\n")
  expect survey.stages == ["第1面", "第1面"] and survey.name(0) == "a"
  expect survey.overlaps_of(0) == [Overlap { other: 1, matches: 9 }]
  expect Survey.of_photos("photo,stage\n\u{3000},I\n") fails InvalidRow { line: 2, .. }
}

type Few = Int where 0 <= it <= 4
type Stage = upper | lower | unrecorded

test "a survey agrees with its rows, in any order" (
  stages: [Stage; 5],
  rows: List<(Few, Few, Few)>,
) {
  names: List<Text> = stages.map(stage => if stage is :unrecorded { "" } else { "{stage.name}" })
  survey = sites.survey_of(names, rows.map(((a, b, matches)) => (Int(a), Int(b), Int(matches))))
  expect survey.stages == names
  for photo in 0..5 {
    expect survey.name(photo) == "p{photo}" and survey.find("p{photo}") == photo
    for other in 0..5 {
      most = rows
          .filter(((a, b, _)) => (a, b) == (photo, other) or (b, a) == (photo, other))
          .map(row => row.2)
          .max()
        else 0
      is_kept = photo != other
        and most > 0
        and stages[photo] == stages[other]
        and stages[photo] != :unrecorded
      kept = survey.overlaps_of(photo).filter(overlap => overlap.other == other)
      expect kept.size == Int(is_kept) and kept.all(overlap => overlap.matches == most)
    }
  }
}

test "a mistake is reported with its line" {
  expect Survey.of_photos("photo,stage\na,I\na,II\n") fails InvalidRow {
    line: 3,
    problem: "a is listed twice",
  }

  expect Survey.of_photos("photo,stage\n,I\n") fails InvalidRow { line: 2, .. }
  expect Survey.of_photos("photo,stage\n\"a\nb\",I\n") fails InvalidRow { line: 2, .. }
  expect Survey.of_photos("photo\na\n") fails csv.RecordError { column: "stage", .. }
  expect with_rows("a,b,1\na,z,1\n") fails InvalidRow {
    line: 3,
    problem: "z isn't in the list of photographs",
  }

  expect with_rows("a,b,-1\n") fails csv.RecordError { column: "matches", line: 2, .. }
}
