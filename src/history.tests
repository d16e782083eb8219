import random
import ./planner { Setback }
import ./policy { Policy }
import ./rehearsal { Folder, fit_badly, no_retries, piece_sizes, results, usual, work_well }
import ./sites { RoughSite }

// A trench in which one photograph is said to be of another stage.
fn trench_but(size: Size, odd: Photo, stage: Str) -> Survey {
  var stages = List<Text>.filled(size, "I")
  stages[odd] = stage
  sites.survey_of(stages, sites.walk(size))
}

test "new photographs are built and joined to the existing model, with no retries" {
  var folder = Folder {}
  expect piece_sizes(work_well(edit folder, sites.trench(20))) == [20] and folder.highest == 3
  expect piece_sizes(work_well(edit folder, sites.trench(36))) == [36] and folder.highest == 7
}

test "a join that now fits in memory is tried" {
  var folder = Folder {}
  tight = Policy { ..no_retries, join_memory_per_photo: 50 }
  expect piece_sizes(work_well(edit folder, sites.trench(20), tight)) == [12, 12]
  expect piece_sizes(work_well(edit folder, sites.trench(20))) == [20] and folder.highest == 3
}

test "changed overlaps undo nothing" {
  var folder = Folder {}
  _ = work_well(edit folder, sites.trench(20))
  apart = sites.survey_of(List<Text>.filled(20, "I"), [])
  expect work_well(edit folder, apart).fates(apart).all(fate => fate == :placed(3))
}

test "a build is tried again unless it had a bad fit" {
  var folder = Folder {}
  setback = each(Setback.bad_fit, Setback.crashed, Setback.timed_out, Setback.unusable)
  _ = folder.resume(sites.trench(5), no_retries, 0, (_, _, _) => :failed(setback))
  plan = work_well(edit folder, sites.trench(5))
  if setback is :bad_fit {
    expect piece_sizes(plan).is_empty()
      and plan.misses[0] == :build_failed(job: 1, setback: setback)
  } else {
    expect piece_sizes(plan) == [5]
  }
}

test "what a set-aside model had is built again, and putting the stage back restores it" {
  var folder = Folder {}
  _ = work_well(edit folder, sites.trench(20))
  expect piece_sizes(work_well(edit folder, trench_but(20, 19, each("", "II")))) == [19]
  plan = work_well(edit folder, sites.trench(20))
  expect folder.highest == 5 and plan.fates(sites.trench(20)).all(fate => fate == :placed(3))
}

test "a group that a wrong photograph spoiled is built again without it" {
  var folder = Folder {}
  _ = folder.resume(sites.trench(5), no_retries, 0, (_, _, _) => :failed(:bad_fit))
  corrected = [trench_but(5, 4, "II"), trench_but(5, 4, ""), sites.trench(4)]
  expect piece_sizes(work_well(edit folder, corrected[each(0..3)])) == [4]
}

test "a photograph that was tried with the wrong stage is built with the right one" {
  var folder = Folder {}
  mistyped = sites.survey_of(["I", "I", "I", "II", "II", "II"], sites.walk(6))
  _ = folder.resume(mistyped, usual, 0, (_, _, given) => :placed(given.filter(photo => photo != 2)))
  corrected = sites.survey_of(["I", "I", "II", "II", "II", "II"], sites.walk(6))
  expect work_well(edit folder, corrected).fates(corrected).all(fate => fate is :placed(_))
}

test "a finished run, resumed unchanged, runs no job and gives the same results" (
  rough: RoughSite,
  seed: u64,
) {
  site = rough.survey()
  var folder = Folder {}, chance = random.new(seed)
  policy = Policy { ..usual, retries: u8(chance.below(4)) }
  first = folder.resume(site, policy, seed, (_, _, given) => fit_badly(edit chance, given))
  again = folder.resume(site, policy, seed, (_, _, _) => panic("no job is run"))
  expect results(site, again) == results(site, first)
}

// Every job is a bad fit if it has photograph 3, or if it joins the two ends of the trench.
fn jobs_until_finished(edit folder: Folder, retries: u8, stop_after: Int) -> List<ledger.Work> {
  var jobs = List<ledger.Work>()
  loop {
    policy = Policy { ..no_retries, retries }
    plan = folder.resume(
      sites.trench(20),
      policy,
      0,
      stop_after: stop_after,
      tool: (_, job, given) => {
        jobs.push(job.work)
        is_bad = job.work is :join(_) and given.has(0) and given.has(19)
        if is_bad { :failed(:bad_fit) } else { :placed(given.filter(photo => photo != 3)) }
      },
    )

    if plan.is_finished { return jobs }
  }
}

test "retries count across runs, and no group or bridge is repeated" {
  var stopped = Folder {}, unbroken = Folder {}
  retries = u8(each(0..5))
  jobs = jobs_until_finished(edit stopped, retries, stop_after: 1)
  expect jobs.all(job => jobs.count(other => other == job) == 1)
  expect jobs.size == jobs_until_finished(edit unbroken, retries, stop_after: 1000).size
}

test "more retries try only what's left" {
  var folder = Folder {}, bridges = List<List<Photo>>(), tries_of_3 = 0
  for retries in [0, 1, 1, 0] {
    policy = Policy { ..no_retries, retries: u8(retries) }
    _ = folder.resume(sites.trench(20), policy, 0, (_, job, given) => {
      if given.has(3) and job.work is :build(_) { tries_of_3 += 1 }
      :join(join) = job.work else return :placed(given.filter(photo => photo != 3))
      if job.takes(1) and job.takes(2) { bridges.push(join.bridge.keys()) }
      :failed(:bad_fit)
    })
  }

  expect bridges == [[8, 9], [10, 11]] and tries_of_3 == 2
}

test "a forgotten retry isn't counted" {
  var folder = Folder {}
  policy = Policy { ..no_retries, retries: 1 }
  _ = folder.resume(sites.trench(10), policy, 0, (id, _, given) => {
    if id == 1 { :placed(given.filter(photo => photo != 3)) } else { :failed(:timed_out) }
  })

  expect piece_sizes(work_well(edit folder, sites.trench(10), policy)) == [10]
}

test "a failed bridge isn't repeated when its model is set aside and made again" {
  var folder = Folder {}
  _ = folder.resume(sites.trench(28), no_retries, 0, (_, job, given) => {
    if job.takes(3) { :failed(:bad_fit) } else { :placed(given) }
  })

  _ = folder.lists.swap_remove(3)
  _ = folder.resume(sites.trench(28), no_retries, 0, (_, job, given) => {
    expect job.work is :join(join) and join.bridge != Set.of([Photo(16), 17])
    :placed(given)
  })

  expect piece_sizes(work_well(edit folder, sites.trench(28))) == [28]
}

// Groups are 0..12, 8..20 and so on. Each seam that's at fault needs one group across it.
test "a set-aside model's crossing only counts where it was made" {
  var folder = Folder {}
  policy = Policy { ..no_retries, retries: 1 }
  _ = folder.resume(sites.trench(44), policy, 0, (_, job, given) => {
    is_bad = job.work is :join(join) and join.bridge.any(photo => 32 <= photo < 36)
    if is_bad { :failed(:bad_fit) } else { :placed(given) }
  })

  folder.lists.retain((_, names) => names.size <= 12)
  plan = folder.resume(sites.trench(44), policy, 0, (_, job, given) => {
    is_bad = job.work is :join(join) and join.bridge.any(photo => 8 <= photo < 12)
    if is_bad { :failed(:bad_fit) } else { :placed(given) }
  })

  expect piece_sizes(plan) == [44]
}

test "pieces that a restored model has made needless aren't joined" {
  var folder = Folder {}
  _ = work_well(edit folder, sites.trench(20))
  tight = Policy { ..no_retries, join_memory_per_photo: 100, max_group_size: 6 }
  expect piece_sizes(work_well(edit folder, trench_but(20, 19, ""), tight)).size >= 3
  _ = folder.resume(sites.trench(20), usual, 0, (_, _, _) => panic("no job is run"))
}

test "putting a blank stage column back costs no job" (rough: RoughSite, seed: u64) {
  blank_and_put_back(rough, seed)
}

// The run with no stages finished with no pieces, which had the next one look for gaps again.
test "a run that a slip left with nothing to do unsettles no gap" {
  blank_and_put_back(RoughSite { size: 37, gaps: [], extra_overlaps: [(36, 0, 1)], changes: [] }, 2)
}

fn blank_and_put_back(rough: RoughSite, seed: u64) {
  site = rough.survey()
  var folder = Folder {}, chance = random.new(seed)
  policy = Policy { ..usual, retries: u8(chance.below(4)) }
  cleans = chance.below(2) == 0
  first = folder.resume(
    site,
    policy,
    seed,
    (_, _, given) => fit_badly(edit chance, given),
    cleans: cleans,
  )
  blank = sites.survey_of(site.stages.map(_ => ""), rough.overlaps())
  _ = folder.resume(blank, policy, seed, (_, _, _) => panic("no job is run"), cleans: true)
  again = folder.resume(site, policy, seed, (_, _, _) => panic("no job is run"))
  expect results(site, again) == results(site, first)
}
