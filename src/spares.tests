import random
import ./planner { Outcome, Planner, Setback }
import ./rehearsal { Folder, no_retries, piece_sizes, results, usual, work_well }
import ./report
import ./sites { RoughSite }

// Twelve photographs, which each overlap only the next.
fn chain(first_stage: Str = "I") -> Survey {
  var stages = List<Text>.filled(12, "I")
  stages[0] = first_stage
  sites.survey_of(stages, sites.walk(12).filter(((a, b, _)) => b == a + 1))
}

const short_of_memory = Policy {
  ..usual,
  max_jobs: 5,
  max_group_size: 4,
  join_memory_per_photo: 120,
}

// Of five groups, the first two are joined and so are the last two. Between them they have all the
// photographs of job 3's piece, and there's no memory to join it to either.
fn folder_with_a_spare(retries: u8) -> Folder {
  policy = Policy { ..short_of_memory, retries }
  for seed in 0..100 {
    var folder = Folder {}
    plan = folder.resume(chain(), policy, u64(seed), (_, _, given) => :placed(given), cleans: true)
    if plan.ledger.pieces.has(3) and not folder.lists.has(3) { return folder }
  }

  panic("in some order, job 3 ends too late to be joined")
}

test "a removed piece that wasn't reported is made again only once it can be joined" {
  retries = u8(each(0..3))
  var folder = folder_with_a_spare(retries)
  for _ in 0..each(0..3) {
    plan = work_well(edit folder, chain(), Policy { ..short_of_memory, retries })
    expect piece_sizes(plan) == [6, 6] and folder.highest == 7
  }

  roomy = Policy { ..short_of_memory, retries, join_memory_per_photo: 1 }
  expect piece_sizes(work_well(edit folder, chain(), roomy)) == [12] and folder.highest == 10
}

// The groups are 0..12, 8..20 and 16..28. The second only places what it shares with the others, so
// it's removed unless it's joined.
fn build_thinly(group: Set<Photo>) -> Outcome {
  :placed(group.filter(photo => not (group.has(8) and group.has(19)) or photo is 8..=11 | 16..=19))
}

// The joins of the middle piece fail, on the left for one reason and on the right for another.
fn folder_in_two(left: Setback, right: Setback) -> Folder {
  var folder = Folder {}
  plan = folder.resume(sites.trench(28), no_retries, 0, cleans: true, tool: (_, job, given) => {
    if job.work is :build(_) {
      build_thinly(given)
    } else {
      :failed(if given.has(0) { left } else { right })
    }
  })

  expect piece_sizes(plan) == [8, 12, 12] and folder.lists.size == 2
  folder
}

// Returns the groups and the bridges that the tool was given.
fn mend(edit folder: Folder, policy: Policy, joins_fit: Bool = true) -> List<List<Photo>> {
  var jobs = List<List<Photo>>()
  _ = folder.resume(sites.trench(28), policy, 0, cleans: true, tool: (_, job, given) => {
    jobs.push((if job.work is :join(join) { copy join.bridge } else { copy given }).keys().sorted())
    if job.work is :build(_) {
      build_thinly(given)
    } else if joins_fit {
      :placed(given)
    } else {
      :failed(:bad_fit)
    }
  })

  jobs
}

const middle: List<Photo> = [8, 9, 10, 11, 12, 13, 14, 15, 16, 17, 18, 19]

test "a removed piece is made again for a forgotten join, and its bad fit isn't repeated" {
  var folder = folder_in_two(:bad_fit, each(Setback.crashed, Setback.timed_out, Setback.unusable))
  joins_fit = each(false, true)
  jobs = mend(edit folder, no_retries, joins_fit)
  expect jobs == [middle, [16, 17], [10, 11]]
  expect mend(edit folder, no_retries).is_empty()
}

test "a removed piece that had bad fits is only made again for more retries" {
  var folder = folder_in_two(:bad_fit, :bad_fit)
  expect mend(edit folder, no_retries).is_empty()
  expect mend(edit folder, Policy { ..no_retries, retries: 1 })[..3] == [middle, [18, 19], [10, 11]]
}

test "a removed piece is made again in each resume, for as long as its joins are forgotten" {
  var folder = folder_in_two(:timed_out, :timed_out)
  for _ in 0..3 {
    before = folder.highest
    _ = folder.resume(sites.trench(28), no_retries, 0, cleans: true, tool: (_, job, given) => {
      if job.work is :build(_) { build_thinly(given) } else { :failed(:timed_out) }
    })

    expect folder.highest == before + 3
  }

  expect mend(edit folder, no_retries) == [middle, [16, 17], [8, 9]]
}

test "a removed piece whose group no longer fits is made again from smaller ones" {
  var folder = folder_in_two(:timed_out, :timed_out)
  (site, smaller) = (sites.trench(28), Policy { ..no_retries, max_group_size: each(4..12) })
  _ = folder.resume(site, smaller, 0, (_, _, given) => :placed(given), stop_after: each(0..4))
  expect piece_sizes(work_well(edit folder, site, smaller)).has(28)
  expect mend(edit folder, smaller).is_empty()
}

test "a removed piece is set aside with a model that had its photographs" {
  folder = folder_with_a_spare(0)
  judged = folder.judge(chain(first_stage: ""))
  expect judged.spares.is_empty() and judged.lost.has(3) and judged.set_aside[3] == :removed
}

// Always makes the same of a group: it leaves out about one photograph in `odds`.
fn build_patchily(group: Set<Photo>, odds: Int) -> Outcome {
  var chance = random.new(u64(group.keys().sum()))
  placed = Set.of(group.keys().sorted().filter(_ => chance.below(odds) > 0))
  if placed.is_empty() { :failed(:bad_fit) } else { :placed(placed) }
}

test "whatever kept pieces from being joined, cleaning costs a resume no join" (
  rough: RoughSite,
  seed: u64,
) {
  site = rough.survey()
  var chance = random.new(seed)
  hard = Policy {
    ..usual,
    retries: u8(chance.below(4)),
    min_shared: 1 + chance.below(3),
    max_group_size: 6 + chance.below(7),
    join_memory_per_photo: 1 + 60 * chance.below(2),
  }

  (odds, share) = (3 + chance.below(20), 1 + chance.below(3))
  setbacks = Setback.all.filter(setback => setback.is_forgotten)
  var folders = [Folder {}, Folder {}]
  for at, edit folder in folders {
    var own = copy chance
    _ = folder.resume(site, hard, seed, cleans: at == 1, tool: (_, job, given) => {
      if job.work is :build(_) { return build_patchily(given, odds) }
      if own.below(share) == 0 {
        :failed(setbacks[own.below(setbacks.size)])
      } else {
        :placed(given)
      }
    })
  }

  // The cleaned folder's resume may be stopped on the way, and has no retry to use.
  easy = Policy {
    ..hard,
    retries: 0,
    min_shared: 1 + chance.below(hard.min_shared),
    join_memory_per_photo: 1,
  }

  var plans = List<Planner>()
  for (at, stop_after) in [(0, 9999), (1, chance.below(30)), (1, 9999)] {
    plans.push(
      folders[at].resume(
        site,
        easy,
        seed,
        stop_after: stop_after,
        cleans: at == 1,
        tool: (_, job, given) => {
          if job.work is :build(_) { build_patchily(given, odds) } else { :placed(given) }
        },
      )
    )
  }

  for id in report.write(site, plans[0]).models {
    plain = plans[0].ledger.pieces[id]
    expect plans[2].ledger.pieces.any((_, piece) => piece.photos.has_all(plain.photos))
  }

  again = folders[1].resume(site, easy, seed, (_, _, _) => panic("no job is run"))
  expect results(site, again) == results(site, plans[2])
}
