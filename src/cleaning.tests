import random
import ./policy { Policy }
import ./rehearsal { Folder, fit_badly, results, usual }
import ./report
import ./sites { RoughSite }
import ./survey { Photo, Survey }

test "--clean changes no job and no result, however often the run is stopped and resumed" (
  rough: RoughSite,
  seed: u64,
) {
  site = rough.survey()
  var plain = Folder {}, cleaned = Folder {}, chance = random.new(seed)
  policy = Policy {
    ..usual,
    retries: u8(chance.below(4)),
    max_group_size: 4 + chance.below(9),
    join_memory_per_photo: 1 + 60 * chance.below(3),
  }

  for stop_after in [chance.below(9), chance.below(9), 9999, 9999, 9999] {
    var one = copy chance, other = copy chance
    expected =
      plain.resume(site, policy, seed, (_, _, given) => fit_badly(edit one, given), stop_after)
    plan = cleaned.resume(
      site,
      policy,
      seed,
      (_, _, given) => fit_badly(edit other, given),
      stop_after,
      true,
    )
    expect results(site, plan) == results(site, expected) and cleaned.highest == plain.highest
    if plan.is_finished {
      expect Set.of(cleaned.lists.keys()) == report.write(site, plan).models
    }

    chance = one
  }
}

fn listed(site: Survey, names: [Text]) -> Set<Photo> {
  Set.of(names.map(name => site.find(name) else panic("no photograph has been dropped")))
}

test "putting wrong stages back restores every model that they set aside" (
  rough: RoughSite,
  seed: u64,
) {
  site = rough.survey()
  var folder = Folder {}, chance = random.new(seed)
  cleans = chance.below(2) == 0
  _ = folder.resume(
    site,
    usual,
    seed,
    (_, _, given) => fit_badly(edit chance, given),
    cleans: cleans,
  )

  share = 1 + chance.below(20)
  stage_names: [Text] = ["III", ""]
  stages = site.stages.map(stage => {
    if chance.below(share) == 0 { copy stage_names[chance.below(2)] } else { copy stage }
  })

  slipped = sites.survey_of(stages, rough.overlaps())
  spoiled = folder.lists.filter((_, names) => {
    found = Set.of(listed(site, names).map(photo => stages[photo]))
    found.size > 1 or found.has("")
  })

  _ = folder.resume(slipped, usual, seed, (_, _, given) => :placed(given), cleans: true)
  restored = folder.resume(site, usual, seed, (_, _, given) => :placed(given), stop_after: 0)
  for id, names in spoiled {
    expect folder.lists.get(id) == names
    expect restored.ledger.pieces.any((_, piece) => piece.photos.has_all(listed(site, names)))
  }
}
