import ./planner { Setback }
import ./policy { Policy }
import ./rehearsal { Folder, usual }
import ./sites

const no_retries = Policy { ..usual, retries: 0, max_jobs: 1 }

fn sizes(plan: Planner) -> List<Int> {
  plan.record.pieces.map((_, piece) => Int(piece.photos.size)).sorted()
}

fn work_well(edit folder: Folder, site: Survey, policy: Policy = no_retries) -> Planner {
  folder.resume(site, policy, 0, (_, _, given) => :placed(given))
}

// A trench in which one photograph is said to be of another stage.
fn trench_but(size: Size, odd: Photo, stage: Str) -> Survey {
  var stages = List<Text>.filled(size, "I")
  stages[odd] = stage
  sites.survey_of(stages, sites.walk(size))
}

test "new photographs are built and joined to the existing model, with no retries" {
  var folder = Folder {}
  expect sizes(work_well(edit folder, sites.trench(20))) == [20] and folder.highest == 3
  expect sizes(work_well(edit folder, sites.trench(36))) == [36] and folder.highest == 7
}

test "a join that now fits in memory is tried" {
  var folder = Folder {}
  tight = Policy { ..no_retries, join_memory_per_photo: 50 }
  expect sizes(work_well(edit folder, sites.trench(20), tight)) == [12, 12]
  expect sizes(work_well(edit folder, sites.trench(20))) == [20] and folder.highest == 3
}

test "changed overlaps undo nothing" {
  var folder = Folder {}
  _ = work_well(edit folder, sites.trench(20))
  apart = sites.survey_of(List<Text>.filled(20, "I"), [])
  expect work_well(edit folder, apart).fates(apart).all(fate => fate == :placed(3))
}

test "a build is tried again unless it had a bad fit" {
  var folder = Folder {}
  setback = each(Setback.bad_fit, Setback.crashed, Setback.timed_out, Setback.unusable)
  _ = folder.resume(sites.trench(5), no_retries, 0, (_, _, _) => :failed(setback))
  plan = work_well(edit folder, sites.trench(5))
  if setback is :bad_fit {
    expect sizes(plan).is_empty() and plan.misses[0] == :build_failed(job: 1, setback: setback)
  } else {
    expect sizes(plan) == [5]
  }
}

test "what a set-aside model had is built again, and putting the stage back restores it" {
  var folder = Folder {}
  _ = work_well(edit folder, sites.trench(20))
  expect sizes(work_well(edit folder, trench_but(20, 19, each("", "II")))) == [19]
  plan = work_well(edit folder, sites.trench(20))
  expect folder.highest == 5 and plan.fates(sites.trench(20)).all(fate => fate == :placed(3))
}

test "a group that a wrong photograph spoiled is built again without it" {
  var folder = Folder {}
  _ = folder.resume(sites.trench(5), no_retries, 0, (_, _, _) => :failed(:bad_fit))
  corrected = [trench_but(5, 4, "II"), trench_but(5, 4, ""), sites.trench(4)]
  expect sizes(work_well(edit folder, corrected[each(0..3)])) == [4]
}

test "a photograph that was tried with the wrong stage is built with the right one" {
  var folder = Folder {}
  mistyped = sites.survey_of(["I", "I", "I", "II", "II", "II"], sites.walk(6))
  _ = folder.resume(mistyped, usual, 0, (_, _, given) => :placed(given.filter(photo => photo != 2)))
  corrected = sites.survey_of(["I", "I", "II", "II", "II", "II"], sites.walk(6))
  expect work_well(edit folder, corrected).fates(corrected).all(fate => fate is :placed(_))
}
