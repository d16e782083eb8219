const photos = "photo,stage,camera\na,I,x\nb, I ,x\nc,II,x\nd,,x\ne,,x\n"

fn with_rows(rows: Str) -> Survey {
  Survey.of_photos(photos).with_overlaps("first,second,matches\n{rows}")
}

test "an overlap goes both ways, and a repeated one counts once" {
  survey = with_rows("a,b,10\nb,a,30\na,b,20\n")
  expect survey.overlaps_of(0) == [Overlap { other: 1, matches: 30 }]
  expect survey.overlaps_of(1) == [Overlap { other: 0, matches: 30 }]
}

test "only a real overlap within a known stage is kept" {
  survey = with_rows("a,c,99\na,a,5\na,b,0\nd,e,7\na,d,7\n")
  for photo in 0..survey.size() { expect survey.overlaps_of(photo).is_empty() }
  expect survey.overlaps_across_stages == 1
}

test "a mistake is reported with its line" {
  expect Survey.of_photos("photo,stage\na,I\na,II\n") fails InvalidRow {
    line: 3,
    problem: "a is listed twice",
  }

  expect Survey.of_photos("photo,stage\n,I\n") fails InvalidRow { line: 2, .. }
  expect Survey.of_photos("photo,stage\n\"a\nb\",I\n") fails InvalidRow { line: 2, .. }
  expect Survey.of_photos("photo\na\n") fails csv.RecordError { column: "stage", .. }
  expect with_rows("a,b,1\na,z,1\n") fails InvalidRow {
    line: 3,
    problem: "z isn't in the list of photographs",
  }

  expect with_rows("a,b,-1\n") fails csv.RecordError { column: "matches", line: 2, .. }
}
