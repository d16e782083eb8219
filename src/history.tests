import random
import ./planner { Setback }
import ./policy { Policy }
import ./rehearsal { Folder, fit_badly, no_retries, piece_sizes, results, usual, work_well }
import ./report
import ./sites { RoughSite }

// A trench in which one photograph is said to be of another stage.
fn trench_but(size: Size, odd: Photo, stage: Str) -> Survey {
  var stages = List<Text>.filled(size, "I")
  stages[odd] = stage
  sites.survey_of(stages, sites.walk(size))
}

test "new photographs are built and joined to the existing model, with no retries" {
  var folder = Folder {}
  expect piece_sizes(work_well(edit folder, sites.trench(20))) == [20] and folder.highest == 3
  expect piece_sizes(work_well(edit folder, sites.trench(36))) == [36] and folder.highest == 7
}

test "a join that now fits in memory is tried" {
  var folder = Folder {}
  tight = Policy { ..no_retries, join_memory_per_photo: 50 }
  expect piece_sizes(work_well(edit folder, sites.trench(20), tight)) == [12, 12]
  expect piece_sizes(work_well(edit folder, sites.trench(20))) == [20] and folder.highest == 3
}

test "changed overlaps undo nothing" {
  var folder = Folder {}
  _ = work_well(edit folder, sites.trench(20))
  apart = sites.survey_of(List<Text>.filled(20, "I"), [])
  expect work_well(edit folder, apart).fates(apart).all(fate => fate == :placed(3))
}

test "a build is tried again unless it had a bad fit" {
  var folder = Folder {}
  setback = each(Setback.bad_fit, Setback.crashed, Setback.timed_out, Setback.unusable)
  _ = folder.resume(sites.trench(5), no_retries, 0, (_, _, _) => :failed(setback))
  plan = work_well(edit folder, sites.trench(5))
  if setback is :bad_fit {
    expect piece_sizes(plan).is_empty()
      and plan.misses[0] == :build_failed(job: 1, setback: setback)
  } else {
    expect piece_sizes(plan) == [5]
  }
}

test "what a set-aside model had is built again, and putting the stage back restores it" {
  var folder = Folder {}
  _ = work_well(edit folder, sites.trench(20))
  expect piece_sizes(work_well(edit folder, trench_but(20, 19, each("", "II")))) == [19]
  plan = work_well(edit folder, sites.trench(20))
  expect folder.highest == 5 and plan.fates(sites.trench(20)).all(fate => fate == :placed(3))
}

test "a group that a wrong photograph spoiled is built again without it" {
  var folder = Folder {}
  _ = folder.resume(sites.trench(5), no_retries, 0, (_, _, _) => :failed(:bad_fit))
  corrected = [trench_but(5, 4, "II"), trench_but(5, 4, ""), sites.trench(4)]
  expect piece_sizes(work_well(edit folder, corrected[each(0..3)])) == [4]
}

test "a photograph that was tried with the wrong stage is built with the right one" {
  var folder = Folder {}
  mistyped = sites.survey_of(["I", "I", "I", "II", "II", "II"], sites.walk(6))
  _ = folder.resume(mistyped, usual, 0, (_, _, given) => :placed(given.filter(photo => photo != 2)))
  corrected = sites.survey_of(["I", "I", "II", "II", "II", "II"], sites.walk(6))
  expect work_well(edit folder, corrected).fates(corrected).all(fate => fate is :placed(_))
}

test "a finished run, resumed unchanged, runs no job and gives the same results" (
  rough: RoughSite,
  seed: u64,
) {
  site = rough.survey()
  var folder = Folder {}, chance = random.new(seed)
  policy = Policy { ..usual, retries: u8(chance.below(4)) }
  first = folder.resume(site, policy, seed, (_, _, given) => fit_badly(edit chance, given))
  again = folder.resume(site, policy, seed, (_, _, _) => panic("no job is run"))
  expect results(site, again) == results(site, first)
}

// Every job is a bad fit if it has photograph 3, or if it joins the two ends of the trench.
fn jobs_until_finished(edit folder: Folder, retries: u8, stop_after: Int) -> List<ledger.Work> {
  var jobs = List<ledger.Work>()
  loop {
    policy = Policy { ..no_retries, retries }
    plan = folder.resume(
      sites.trench(20),
      policy,
      0,
      stop_after: stop_after,
      tool: (_, job, given) => {
        jobs.push(job.work)
        is_bad = job.work is :join(_) and given.has(0) and given.has(19)
        if is_bad { :failed(:bad_fit) } else { :placed(given.filter(photo => photo != 3)) }
      },
    )

    if plan.is_finished { return jobs }
  }
}

test "retries count across runs, and no group or bridge is repeated" {
  var stopped = Folder {}, unbroken = Folder {}
  retries = u8(each(0..5))
  jobs = jobs_until_finished(edit stopped, retries, stop_after: 1)
  expect jobs.all(job => jobs.count(other => other == job) == 1)
  expect jobs.size == jobs_until_finished(edit unbroken, retries, stop_after: 1000).size
}

test "more retries try only what's left" {
  var folder = Folder {}, bridges = List<List<Photo>>(), tries_of_3 = 0
  for retries in [0, 1, 1, 0] {
    policy = Policy { ..no_retries, retries: u8(retries) }
    _ = folder.resume(sites.trench(20), policy, 0, (_, job, given) => {
      if given.has(3) and job.work is :build(_) { tries_of_3 += 1 }
      :join(join) = job.work else return :placed(given.filter(photo => photo != 3))
      if job.takes(1) and job.takes(2) { bridges.push(join.bridge.keys()) }
      :failed(:bad_fit)
    })
  }

  expect bridges == [[8, 9], [10, 11]] and tries_of_3 == 2
}

test "a forgotten retry isn't counted" {
  var folder = Folder {}
  policy = Policy { ..no_retries, retries: 1 }
  _ = folder.resume(sites.trench(10), policy, 0, (id, _, given) => {
    if id == 1 { :placed(given.filter(photo => photo != 3)) } else { :failed(:timed_out) }
  })

  expect piece_sizes(work_well(edit folder, sites.trench(10), policy)) == [10]
}

test "a failed bridge isn't repeated when its model is set aside and made again" {
  var folder = Folder {}
  _ = folder.resume(sites.trench(28), no_retries, 0, (_, job, given) => {
    if job.takes(3) { :failed(:bad_fit) } else { :placed(given) }
  })

  _ = folder.lists.swap_remove(3)
  _ = folder.resume(sites.trench(28), no_retries, 0, (_, job, given) => {
    expect job.work is :join(join) and join.bridge != Set.of([Photo(16), 17])
    :placed(given)
  })

  expect piece_sizes(work_well(edit folder, sites.trench(28))) == [28]
}

// Groups are 0..12, 8..20 and so on. Each seam that's at fault needs one group across it.
test "a set-aside model's crossing only counts where it was made" {
  var folder = Folder {}
  policy = Policy { ..no_retries, retries: 1 }
  _ = folder.resume(sites.trench(44), policy, 0, (_, job, given) => {
    is_bad = job.work is :join(join) and join.bridge.any(photo => 32 <= photo < 36)
    if is_bad { :failed(:bad_fit) } else { :placed(given) }
  })

  folder.lists.retain((_, names) => names.size <= 12)
  plan = folder.resume(sites.trench(44), policy, 0, (_, job, given) => {
    is_bad = job.work is :join(join) and join.bridge.any(photo => 8 <= photo < 12)
    if is_bad { :failed(:bad_fit) } else { :placed(given) }
  })

  expect piece_sizes(plan) == [44]
}

test "pieces that a restored model has made needless aren't joined" {
  var folder = Folder {}
  _ = work_well(edit folder, sites.trench(20))
  tight = Policy { ..no_retries, join_memory_per_photo: 100, max_group_size: 6 }
  expect piece_sizes(work_well(edit folder, trench_but(20, 19, ""), tight)).size >= 3
  _ = folder.resume(sites.trench(20), usual, 0, (_, _, _) => panic("no job is run"))
}

test "--clean changes no job and no result, however often the run is stopped and resumed" (
  rough: RoughSite,
  seed: u64,
) {
  site = rough.survey()
  var plain = Folder {}, cleaned = Folder {}, chance = random.new(seed)
  policy = Policy {
    ..usual,
    retries: u8(chance.below(4)),
    max_group_size: 4 + chance.below(9),
    join_memory_per_photo: 1 + 60 * chance.below(3),
  }

  for stop_after in [chance.below(9), chance.below(9), 9999, 9999, 9999] {
    var one = copy chance, other = copy chance
    expected =
      plain.resume(site, policy, seed, (_, _, given) => fit_badly(edit one, given), stop_after)
    plan = cleaned.resume(
      site,
      policy,
      seed,
      (_, _, given) => fit_badly(edit other, given),
      stop_after,
      true,
    )
    expect results(site, plan) == results(site, expected) and cleaned.highest == plain.highest
    if plan.is_finished {
      expect Set.of(cleaned.lists.keys()) == report.write(site, plan).models
    }

    chance = one
  }
}

// Always makes the same of a group: it leaves out about one photograph in `odds`.
fn build_patchily(group: Set<Photo>, odds: Int) -> Outcome {
  var chance = random.new(u64(group.keys().sum()))
  placed = Set.of(group.keys().sorted().filter(_ => chance.below(odds) > 0))
  if placed.is_empty() { :failed(:bad_fit) } else { :placed(placed) }
}

test "whatever kept pieces from being joined, cleaning costs a resume no join" (
  rough: RoughSite,
  seed: u64,
) {
  site = rough.survey()
  var chance = random.new(seed)
  hard = Policy {
    ..usual,
    retries: u8(chance.below(4)),
    min_shared: 1 + chance.below(3),
    max_group_size: 6 + chance.below(7),
    join_memory_per_photo: 1 + 60 * chance.below(2),
  }

  (odds, share) = (3 + chance.below(20), 1 + chance.below(3))
  setbacks = Setback.all.filter(setback => setback.is_forgotten)
  var folders = [Folder {}, Folder {}]
  for at, edit folder in folders {
    var own = copy chance
    _ = folder.resume(site, hard, seed, cleans: at == 1, tool: (_, job, given) => {
      if job.work is :build(_) { return build_patchily(given, odds) }
      if own.below(share) == 0 {
        :failed(setbacks[own.below(setbacks.size)])
      } else {
        :placed(given)
      }
    })
  }

  // The cleaned folder's resume may be stopped on the way, and has no retry to use.
  easy = Policy {
    ..hard,
    retries: 0,
    min_shared: 1 + chance.below(hard.min_shared),
    join_memory_per_photo: 1,
  }

  var plans = List<Planner>()
  for (at, stop_after) in [(0, 9999), (1, chance.below(30)), (1, 9999)] {
    plans.push(
      folders[at].resume(
        site,
        easy,
        seed,
        stop_after: stop_after,
        cleans: at == 1,
        tool: (_, job, given) => {
          if job.work is :build(_) { build_patchily(given, odds) } else { :placed(given) }
        },
      )
    )
  }

  for id in report.write(site, plans[0]).models {
    plain = plans[0].ledger.pieces[id]
    expect plans[2].ledger.pieces.any((_, piece) => piece.photos.has_all(plain.photos))
  }

  again = folders[1].resume(site, easy, seed, (_, _, _) => panic("no job is run"))
  expect results(site, again) == results(site, plans[2])
}

test "putting wrong stages back restores every model that they set aside" (
  rough: RoughSite,
  seed: u64,
) {
  site = rough.survey()
  var folder = Folder {}, chance = random.new(seed)
  cleans = chance.below(2) == 0
  _ = folder.resume(
    site,
    usual,
    seed,
    (_, _, given) => fit_badly(edit chance, given),
    cleans: cleans,
  )

  share = 1 + chance.below(20)
  stage_names: [Text] = ["III", ""]
  stages = site.stages.map(stage => {
    if chance.below(share) == 0 { copy stage_names[chance.below(2)] } else { copy stage }
  })

  slipped = sites.survey_of(stages, rough.overlaps())
  spoiled = folder.lists.filter((_, names) => {
    found = Set.of(listed(site, names).map(photo => stages[photo]))
    found.size > 1 or found.has("")
  })

  _ = folder.resume(slipped, usual, seed, (_, _, given) => :placed(given), cleans: true)
  restored = folder.resume(site, usual, seed, (_, _, given) => :placed(given), stop_after: 0)
  for id, names in spoiled {
    expect folder.lists.get(id) == names
    expect restored.ledger.pieces.any((_, piece) => piece.photos.has_all(listed(site, names)))
  }
}

test "putting a blank stage column back costs no job" (rough: RoughSite, seed: u64) {
  blank_and_put_back(rough, seed)
}

// The run with no stages finished with no pieces, which had the next one look for gaps again.
test "a run that a slip left with nothing to do unsettles no gap" {
  blank_and_put_back(RoughSite { size: 37, gaps: [], extra_overlaps: [(36, 0, 1)], changes: [] }, 2)
}

fn blank_and_put_back(rough: RoughSite, seed: u64) {
  site = rough.survey()
  var folder = Folder {}, chance = random.new(seed)
  policy = Policy { ..usual, retries: u8(chance.below(4)) }
  cleans = chance.below(2) == 0
  first = folder.resume(
    site,
    policy,
    seed,
    (_, _, given) => fit_badly(edit chance, given),
    cleans: cleans,
  )
  blank = sites.survey_of(site.stages.map(_ => ""), rough.overlaps())
  _ = folder.resume(blank, policy, seed, (_, _, _) => panic("no job is run"), cleans: true)
  again = folder.resume(site, policy, seed, (_, _, _) => panic("no job is run"))
  expect results(site, again) == results(site, first)
}

// Twelve photographs, which each overlap only the next.
fn chain(first_stage: Str = "I") -> Survey {
  var stages = List<Text>.filled(12, "I")
  stages[0] = first_stage
  sites.survey_of(stages, sites.walk(12).filter(((a, b, _)) => b == a + 1))
}

const short_of_memory = Policy {
  ..usual,
  max_jobs: 5,
  max_group_size: 4,
  join_memory_per_photo: 120,
}

// Of five groups, the first two are joined and so are the last two. Between them they have all the
// photographs of job 3's piece, and there's no memory to join it to either.
fn folder_with_a_spare(retries: u8) -> Folder {
  policy = Policy { ..short_of_memory, retries }
  for seed in 0..100 {
    var folder = Folder {}
    plan = folder.resume(chain(), policy, u64(seed), (_, _, given) => :placed(given), cleans: true)
    if plan.ledger.pieces.has(3) and not folder.lists.has(3) { return folder }
  }

  panic("in some order, job 3 ends too late to be joined")
}

test "a removed piece that wasn't reported is made again only once it can be joined" {
  retries = u8(each(0..3))
  var folder = folder_with_a_spare(retries)
  for _ in 0..each(0..3) {
    plan = work_well(edit folder, chain(), Policy { ..short_of_memory, retries })
    expect piece_sizes(plan) == [6, 6] and folder.highest == 7
  }

  roomy = Policy { ..short_of_memory, retries, join_memory_per_photo: 1 }
  expect piece_sizes(work_well(edit folder, chain(), roomy)) == [12] and folder.highest == 10
}

// The groups are 0..12, 8..20 and 16..28. The second only places what it shares with the others, so
// it's removed unless it's joined.
fn build_thinly(group: Set<Photo>) -> Outcome {
  :placed(group.filter(photo => not (group.has(8) and group.has(19)) or photo is 8..=11 | 16..=19))
}

// The joins of the middle piece fail, on the left for one reason and on the right for another.
fn folder_in_two(left: Setback, right: Setback) -> Folder {
  var folder = Folder {}
  plan = folder.resume(sites.trench(28), no_retries, 0, cleans: true, tool: (_, job, given) => {
    if job.work is :build(_) {
      build_thinly(given)
    } else {
      :failed(if given.has(0) { left } else { right })
    }
  })

  expect piece_sizes(plan) == [8, 12, 12] and folder.lists.size == 2
  folder
}

// Returns the groups and the bridges that the tool was given.
fn mend(edit folder: Folder, policy: Policy, joins_fit: Bool = true) -> List<List<Photo>> {
  var jobs = List<List<Photo>>()
  _ = folder.resume(sites.trench(28), policy, 0, cleans: true, tool: (_, job, given) => {
    jobs.push((if job.work is :join(join) { copy join.bridge } else { copy given }).keys().sorted())
    if job.work is :build(_) {
      build_thinly(given)
    } else if joins_fit {
      :placed(given)
    } else {
      :failed(:bad_fit)
    }
  })

  jobs
}

const middle: List<Photo> = [8, 9, 10, 11, 12, 13, 14, 15, 16, 17, 18, 19]

test "a removed piece is made again for a forgotten join, and its bad fit isn't repeated" {
  var folder = folder_in_two(:bad_fit, each(Setback.crashed, Setback.timed_out, Setback.unusable))
  joins_fit = each(false, true)
  jobs = mend(edit folder, no_retries, joins_fit)
  expect jobs == [middle, [16, 17], [10, 11]]
  expect mend(edit folder, no_retries).is_empty()
}

test "a removed piece that had bad fits is only made again for more retries" {
  var folder = folder_in_two(:bad_fit, :bad_fit)
  expect mend(edit folder, no_retries).is_empty()
  expect mend(edit folder, Policy { ..no_retries, retries: 1 })[..3] == [middle, [18, 19], [10, 11]]
}

test "a removed piece is made again in each resume, for as long as its joins are forgotten" {
  var folder = folder_in_two(:timed_out, :timed_out)
  for _ in 0..3 {
    before = folder.highest
    _ = folder.resume(sites.trench(28), no_retries, 0, cleans: true, tool: (_, job, given) => {
      if job.work is :build(_) { build_thinly(given) } else { :failed(:timed_out) }
    })

    expect folder.highest == before + 3
  }

  expect mend(edit folder, no_retries) == [middle, [16, 17], [8, 9]]
}

test "a removed piece whose group no longer fits is made again from smaller ones" {
  var folder = folder_in_two(:timed_out, :timed_out)
  (site, smaller) = (sites.trench(28), Policy { ..no_retries, max_group_size: each(4..12) })
  _ = folder.resume(site, smaller, 0, (_, _, given) => :placed(given), stop_after: each(0..4))
  expect piece_sizes(work_well(edit folder, site, smaller)).has(28)
  expect mend(edit folder, smaller).is_empty()
}

test "a removed piece is set aside with a model that had its photographs" {
  folder = folder_with_a_spare(0)
  judged = folder.judge(chain(first_stage: ""))
  expect judged.spares.is_empty() and judged.lost.has(3) and judged.set_aside[3] == :removed
}
