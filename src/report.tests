import random
import ./policy { Policy }
import ./rehearsal { misbehave, rehearse, usual }
import ./sites { RoughSite }

test "models are listed largest first, and each photograph with its fate" {
  site = sites.survey_of(
    ["I", "I", "II", "II", "II", "II", "", "II", "I", "I"],
    [(0, 1, 9), (1, 2, 9), (2, 3, 9), (3, 4, 9), (4, 5, 9), (5, 6, 9), (8, 9, 9)],
  )
  plan = rehearse(site, usual, 0, (_, _, given) => {
    if given.has(8) { :failed(:timed_out) } else { :placed(given.filter(photo => photo != 5)) }
  })

  report = write(site, plan)
  expect report.summary == """
    Placed 5 of 10 photographs in 2 models.
    Ignored 1 overlap between different stages.

    Model  Stage  Photographs  Folder
        1  II               3  jobs/2/model
        2  I                2  jobs/1/model

    Left out  Reason
           1  the tool couldn't place it
           1  its digging stage isn't recorded
           1  it overlaps no other photograph of its stage
           2  its build failed: the tool ran out of time

    """
  expect report.photographs_csv == """
    photo,stage,status,model,reason,job
    p0,I,placed,2,,1
    p1,I,placed,2,,1
    p2,II,placed,1,,2
    p3,II,placed,1,,2
    p4,II,placed,1,,2
    p5,II,left out,,the tool couldn't place it,2
    p6,,left out,,its digging stage isn't recorded,
    p7,II,left out,,it overlaps no other photograph of its stage,
    p8,I,left out,,its build failed: the tool ran out of time,3
    p9,I,left out,,its build failed: the tool ran out of time,3

    """
}

test "every photograph has one true row, whatever the tool does" (rough: RoughSite, seed: u64) {
  site = rough.survey()
  var chance = random.new(seed)
  plan = rehearse(site, usual, seed, (_, _, given) => misbehave(edit chance, site, given))
  report = write(site, plan)
  rows = csv.rows(report.photographs_csv, ',')
  summary = report.summary.lines().map(line => line.words().list())
  expect rows.size == 1 + site.size()
  for photo, row in rows[1..] {
    [name, stage, status, model, reason, job] = row else panic("a row has six cells")
    expect name == "p{photo}" and stage == site.stages[photo]
    if plan.ledger.pieces.any((_, piece) => piece.photos.has(photo)) {
      expect status == "placed" and model != "" and reason == ""
      expect plan.ledger.pieces.any((id, piece) => job == "{id}" and piece.photos.has(photo))

      // The summary gives that model the same number.
      expect summary.any(
        words => words is [number, model_stage, _, folder]
          and number == model
          and model_stage == stage
          and folder == "jobs/{job}/model"
      )
    } else {
      expect status == "left out" and model == "" and reason != ""
      expect not reason.contains("the run stopped")
    }
  }
}

test "a weak link names its models, its place and its last failure" {
  site = sites.trench(18)
  plan = rehearse(site, Policy { ..usual, retries: 0 }, 0, (_, job, given) => {
    if job.work is :join(_) { :failed(:bad_fit) } else { :placed(given) }
  })

  expect write(site, plan).summary.ends_with("""
    Weak link  Shared  Near  Why they aren't joined
    1 and 2         4  p11   1 join failed, and in job 3 the tool found no good fit

    """)
}

test "a name with a comma, a quote or a formula keeps to its own cell" {
  site = Survey.of_photos("photo,stage\n\"a,b\",I\n\"c\"\"d\",I\n=1+1,I\n")
  plan = rehearse(site, usual, 0, (_, _, given) => :placed(given))
  rows = csv.rows(write(site, plan).photographs_csv, ',')
  expect rows.map(row => row[0]) == ["photo", "a,b", "c\"d", "'=1+1"]
}

test "a spreadsheet can read names in any script" {
  site = sites.survey_of(["第1面", "第1面"], [(0, 1, 9)])
  report = write(site, rehearse(site, usual, 0, (_, _, given) => :placed(given)))
  expect report.photographs_csv.starts_with(
    "\u{feff}photo,stage,status,model,reason,job\np0,第1面,"
  )
}

test "photographs whose stage only looks empty aren't built together" {
  blank: Text = each("\u{3000}", "\u{a0}", "\u{200b}")
  site = sites.survey_of([blank, blank], [(0, 1, 9)])
  report = write(site, rehearse(site, usual, 0, (_, _, given) => :placed(given)))
  expect report.models.is_empty()
  expect report.summary.ends_with("2  its digging stage isn't recorded\n")
}
