import graph
import random
import ./planner { Planner }
import ./rehearsal { Folder, largest, no_retries, usual, work_well }
import ./sites { RoughSite }

// The groups are 0..8, 4..12 and 8..16, so no photograph is missing without the second.
test "the models on each side of a forgotten group are joined, with no retries" {
  var folder = Folder {}
  (site, policy) = (sites.trench(16), Policy { ..no_retries, max_group_size: 8 })
  _ = folder.resume(site, policy, 0, (id, _, given) => {
    if id == 2 { :failed(:timed_out) } else { :placed(given) }
  })

  expect largest(work_well(edit folder, site, policy)) == 16 and folder.highest == 6
}

test "a gap that a remembered group has failed to close needs a retry" {
  var folder = Folder {}
  policy = Policy { ..no_retries, max_group_size: 8 }
  _ = folder.resume(sites.trench(16), policy, 0, (id, _, given) => {
    if id == 2 { :failed(:bad_fit) } else { :placed(given) }
  })

  expect largest(work_well(edit folder, sites.trench(18), policy)) == 10
  expect largest(work_well(edit folder, sites.trench(18), Policy { ..usual, retries: 1 })) == 18
}

test "new photographs between two models are joined to both, with no retries" {
  var folder = Folder {}
  new_ones = each(3..30)
  stages = List<Text>.filled_by(60, photo => if 20 <= photo < 20 + new_ones { "" } else { "I" })
  _ = work_well(edit folder, sites.survey_of(stages, sites.walk(60)))
  expect largest(work_well(edit folder, sites.trench(60))) == 60
}

// Each connected area of the site is wholly in some model.
fn is_whole(site: Survey, plan: Planner) -> Bool {
  site.stages.size == List<Photo>.filled_by(site.size(), photo => photo).count(photo => {
    area = graph.reachable([photo], at => site.overlaps_of(at).map(overlap => overlap.other))
    area.size == 1 or plan.ledger.pieces.any((_, piece) => piece.photos.has_all(area))
  })
}

test "stops cost a perfect tool nothing, with no retries" (rough: RoughSite, seed: u64) {
  site = rough.survey()
  var folder = Folder {}, chance = random.new(seed)
  for _ in 0..4 {
    policy = Policy { ..no_retries, max_jobs: 3, max_group_size: 4 + chance.below(10) }
    _ = folder.resume(site, policy, seed, (_, _, given) => :placed(given), chance.below(6))
  }

  expect is_whole(site, work_well(edit folder, site))
}

test "builds and joins that named no photograph cost nothing once the wrapper is mended" (
  rough: RoughSite,
  seed: u64,
) {
  site = rough.survey()
  var folder = Folder {}, chance = random.new(seed)
  policy = Policy { ..usual, retries: u8(chance.below(4)) }
  share = 1 + chance.below(4)
  _ = folder.resume(site, policy, seed, (_, _, given) => {
    :placed(if chance.below(share) == 0 { Set() } else { given })
  })

  expect is_whole(site, work_well(edit folder, site, policy))
}

test "a survey that comes in parts ends as whole as one that came at once" (
  rough: RoughSite,
  seed: u64,
) {
  site = rough.survey()
  var folder = Folder {}, chance = random.new(seed)
  share = 1 + chance.below(9)
  stages = site.stages.map(stage => if chance.below(10) < share { copy stage } else { "" })
  _ = work_well(edit folder, sites.survey_of(stages, rough.overlaps()))
  expect is_whole(site, work_well(edit folder, site))
}
