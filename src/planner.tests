import graph
import random
import ./rehearsal { largest, misbehave, piece_sizes, rehearse, usual }
import ./sites { RoughSite, Spot }

test "a perfect tool gives one model for each connected area" (rough: RoughSite, seed: u64) {
  site = rough.survey()
  planner = rehearse(site, usual, seed, (_, _, given) => :placed(given))
  for photo in 0..site.size() {
    area = graph.reachable([Photo(photo)], at => site.overlaps_of(at).map(overlap => overlap.other))
    holders = planner.ledger.pieces.filter_map((_, piece) => if piece.photos.has(photo) {
      piece.photos
    } else {
      none
    })

    expect if area.size == 1 { holders.is_empty() } else { holders.has(area) }
  }
}

test "the rules hold whatever the tool does" (rough: RoughSite, seed: u64, is_memory_short: Bool) {
  site = rough.survey()
  policy = if is_memory_short {
    Policy { ..usual, memory_limit: 130, join_memory_per_photo: 4 }
  } else {
    usual
  }

  var chance = random.new(seed)
  _ = rehearse(site, policy, seed, (_, _, given) => misbehave(edit chance, site, given))
}

// The operator's choices, from the least that's accepted. `spare_` is how much more is allowed.
data Choices {
  min_shared: Few,
  jobs: Few,
  retries: Few,
  spare_photos: Spot,
  spare_memory: u8,
  join_memory: Few,
}

type Few = Int where 1 <= it <= 5

fn Choices.policy(self) -> Policy {
  Policy {
    memory_limit: 10 + 2 * @min_shared * 5 + @spare_memory,
    max_jobs: @jobs,
    max_group_size: 2 * @min_shared + @spare_photos,
    min_shared: @min_shared,
    retries: u8(@retries - 1),
    base_memory: 10,
    build_memory_per_photo: 5,
    join_memory_per_photo: @join_memory,
  }
}

test "the rules hold whatever the operator chooses" (
  rough: RoughSite,
  choices: Choices,
  seed: u64,
) {
  site = rough.survey()
  var chance = random.new(seed)
  _ = rehearse(site, choices.policy(), seed, (_, _, given) => misbehave(edit chance, site, given))
}

test "joins begin before the builds end, and merge upward evenly" {
  var kinds = "", photos_joined = 0
  planner = rehearse(
    sites.trench(1000),
    Policy { ..usual, max_jobs: 1, memory_limit: 2000 },
    0,
    (_, job, given) => {
      kinds.add(if job.work is :join(_) { "j" } else { "b" })
      if job.work is :join(_) { photos_joined += given.size }
      :placed(given)
    },
  )

  expect piece_sizes(planner) == [1000] and kinds.starts_with("bbj")

  // Adding each of the 125 groups to one growing piece would come to over 60,000.
  expect photos_joined < 12_000
}

test "a join that wouldn't fit in memory isn't tried" {
  policy = Policy { ..usual, memory_limit: 250, join_memory_per_photo: 6 }
  planner = rehearse(sites.trench(60), policy, 0, (_, _, given) => :placed(given))
  expect piece_sizes(planner).size >= 2 and largest(planner) <= 40
}

test "after a bad fit, the same two pieces are tried by another bridge" {
  var bridges = List<List<Photo>>()
  planner = rehearse(sites.trench(20), usual, 0, (_, job, given) => {
    :join(join) = job.work else return :placed(given)
    bridges.push(join.bridge.keys())
    if join.bridge.has(9) { :failed(:bad_fit) } else { :placed(given) }
  })

  expect bridges == [[8, 9], [10, 11]] and piece_sizes(planner) == [20]
}

test "a bridge that failed isn't tried again when its pieces have grown" (seed: u64) {
  var failed = List<Set<Photo>>()
  planner = rehearse(sites.trench(60), Policy { ..usual, retries: 0 }, seed, (_, job, given) => {
    if job.work is :join(join) and join.bridge.any(photo => 24 <= photo < 28) {
      expect not failed.any(earlier => earlier.has_any(join.bridge))
      failed.push(join.bridge)
      return :failed(:bad_fit)
    }

    :placed(given)
  })

  expect piece_sizes(planner) == [28, 36]
}

test "a job that runs out of memory is run again with all of it" (seed: u64) {
  policy = Policy { ..usual, retries: 0 }
  planner = rehearse(sites.trench(60), policy, seed, (_, job, given) => {
    if given.has(30) and job.memory < policy.memory_limit {
      :failed(:crashed)
    } else {
      :placed(given)
    }
  })

  expect piece_sizes(planner) == [60]
}

test "a job that crashes with all of the memory isn't run a third time" {
  var allowances = List<Size>()
  _ = rehearse(sites.trench(5), Policy { ..usual, retries: 0 }, 0, (_, job, _) => {
    allowances.push(job.memory)
    :failed(:crashed)
  })

  expect allowances == [110, 1000]
}
