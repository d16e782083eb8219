import ./planner { Planner }
import ./rehearsal { largest, rehearse, usual }
import ./sites { RoughSite }

// The first groups of a trench are 0..12, 8..20, 16..28 and so on.
test "when every bridge on a seam is bad, a new group crosses it" (seed: u64) {
  plan = rehearse(sites.trench(60), usual, seed, (_, job, given) => {
    is_bad = job.work is :join(join) and join.bridge.any(photo => 24 <= photo < 28)
    if is_bad { :failed(:bad_fit) } else { :placed(given) }
  })

  expect largest(plan) == 60
}

test "pieces that placed too few of their shared photographs get a bridge" (seed: u64) {
  plan = rehearse(sites.trench(20), usual, seed, (id, _, given) => {
    :placed(given.filter(photo => not (id == 2 and 8 <= photo < 11)))
  })

  expect largest(plan) == 20
}

test "the photographs of a piece that fits nothing are rebuilt in other groups" (seed: u64) {
  var warped: Id? = none
  plan = rehearse(sites.trench(60), usual, seed, (id, job, given) => {
    if warped is none and job.work is :build(_) and given.has(30) { warped = id }
    if warped is some(piece) and job.takes(piece) { :failed(:bad_fit) } else { :placed(given) }
  })

  expect largest(plan) == 60
}

test "a large piece that fits nothing is only regrouped a few times" {
  var builds = 0, warped: Id? = none
  plan = rehearse(sites.trench(404), Policy { ..usual, max_jobs: 1 }, 0, (id, job, given) => {
    if job.work is :build(_) { builds += 1 }
    if warped is none and given.size == 68 { warped = id }
    if warped is some(piece) and job.takes(piece) { :failed(:bad_fit) } else { :placed(given) }
  })

  // The rest of the trench is 340 photographs, and each new group takes over 6 more.
  expect builds == 50 + usual.retries and largest(plan) == 358
}

test "the very same group is never built twice" (seed: u64) {
  var built = Set<List<Photo>>()
  _ = rehearse(sites.trench(100), usual, seed, (_, job, given) => {
    if job.work is :build(_) { expect built.put(given.keys().sorted()) }
    if given.has(30) and given.has(70) { :failed(:bad_fit) } else { :placed(given) }
  })
}

test "the run ends soon, with nothing lost, if no join ever works" (seed: u64) {
  site = sites.trench(60)
  var builds = 0, joins = 0
  plan = rehearse(site, usual, seed, (_, job, given) => {
    if job.work is :join(_) { joins += 1 } else { builds += 1 }
    if job.work is :join(_) { :failed(:bad_fit) } else { :placed(given) }
  })

  expect plan.fates(site).all(fate => fate is :placed(_))
  expect joins <= 8 * builds
}

fn left_out(site: Survey, plan: Planner) -> List<Photo> {
  all_fates = plan.fates(site)
  List<Photo>
    .filled_by(site.size(), photo => photo)
    .filter(photo => all_fates[photo] is :left_out(_))
}

test "a photograph that crashes the tool takes no others with it" {
  (site, damaged) = (sites.trench(44), Photo(each(0..44)))
  plan = rehearse(site, usual, 0, (_, _, given) => {
    if given.has(damaged) { :failed(:crashed) } else { :placed(given) }
  })

  expect left_out(site, plan) == [damaged] and largest(plan) == 43
}

test "an area whose only group failed is tried in smaller ones" {
  (site, damaged) = (sites.trench(10), Photo(each(0..10)))
  plan = rehearse(site, usual, 0, (_, _, given) => {
    if given.has(damaged) { :failed(:bad_fit) } else { :placed(given) }
  })

  expect left_out(site, plan) == [damaged] and largest(plan) == 9
}

test "a photograph that wasn't placed gets another chance, unless retries are off" (seed: u64) {
  (site, retries) = (sites.trench(20), u8(each(0, 1)))
  plan = rehearse(site, Policy { ..usual, retries }, seed, (id, _, given) => {
    :placed(given.filter(photo => not (id == 1 and photo == 3)))
  })

  expect largest(plan) == 19 + retries
}

test "a photograph between two models is tried with each" {
  // Photographs 10 and 11 have the most matches with the near half, but only fit the far one.
  overlaps =
    sites.walk(24).map(((a, b, matches)) => (a, b, if b is 10 | 11 { 999 } else { matches }))
  site = sites.survey_of(List<Text>.filled(24, "I"), overlaps)
  plan = rehearse(site, Policy { ..usual, retries: 2 }, 0, (id, _, given) => {
    is_near_half = 2 * given.count(photo => photo < 10) > given.size
    :placed(given.filter(photo => (photo < 10) == is_near_half and not (id == 2 and photo < 12)))
  })

  expect left_out(site, plan).is_empty()
}

test "the run ends if no build ever works" (rough: RoughSite, seed: u64) {
  site = rough.survey()
  expect left_out(site, rehearse(site, usual, seed, (_, _, _) => :failed(:crashed))).size
    == site.size()
}
