// Takes one folder through many runs, with stops, corrections and other options, and checks it
// against a slow account of its own, which is written from the rules for resuming.
import random
import ./fates { Fate }
import ./ledger { Id, Job }
import ./planner { Outcome, Planner }
import ./policy { Policy }
import ./rehearsal { Folder, misbehave, results, usual }
import ./sites { RoughSite }
import ./survey { Photo, Survey }

// A job that has ended. Photographs keep their positions in these tests.
data Ended { job: Job, given: Set<Photo>, outcome: Outcome }

// The photographs of the job's model, if it made one.
fn Ended.model(self) -> Set<Photo>? {
  :placed(photos) = @outcome else return none
  is_accepted = @given.has_all(photos)
    and if @job.work is :join(_) { photos == @given } else { photos.size >= 2 }
  if is_accepted { photos } else { none }
}

type Account {
  jobs: Map<Id, Ended> = Map(),
  missing: Set<Id> = Set(),
  damaged: Set<Id> = Set(),
  removed: Set<Id> = Set(),
}

fn Account.is_sound(self, site: Survey, id: Id) -> Bool {
  photos = @jobs[id].model() else return false
  stages = Set.of(photos.map(photo => site.stages[photo]))
  is_whole = not @missing.has(id) and not @damaged.has(id) and not @removed.has(id)
  stages.size == 1 and not stages.has("") and is_whole
}

fn Account.is_inside_sound(self, site: Survey, id: Id) -> Bool {
  @jobs.any((other, ended) => {
    ended.job.takes(id)
      and ended.model() is not none
      and (@is_sound(site, other) or @is_inside_sound(site, other))
  })
}

fn Account.is_remembered(self, site: Survey, id: Id) -> Bool {
  ended = @jobs[id]
  if @removed.has(id) { return @is_inside_sound(site, id) }
  if ended.model() is not none { return @is_sound(site, id) }
  match ended.outcome {
    :placed(photos) => ended.given.has_all(photos) and not photos.is_empty()
    :failed(setback) => setback is :bad_fit
  }
}

// The last build of this group made a piece that has been removed, and so may be made again.
fn Account.is_remake(self, site: Survey, job: Job) -> Bool {
  last = @jobs.keys().last_where(id => {
    @jobs[id].job.work == job.work and (@removed.has(id) or @is_remembered(site, id))
  })

  job.work is :build(_) and last is some(id) and not @is_remembered(site, id)
}

fn Account.expect_is_new(self, site: Survey, job: Job) {
  for id, ended in @jobs {
    if not @is_remembered(site, id) { continue }
    expect ended.job.work != job.work or @is_remake(site, job)
    if job.work is :join(join) and ended.job.work is :join(earlier) {
      if ended.job.takes(join.left) and ended.job.takes(join.right) {
        expect not join.bridge.has_any(earlier.bridge)
      }
    }
  }
}

fn Account.expect_is_true(self, site: Survey, plan: Planner) {
  tops = @jobs.keys().filter(id => @is_sound(site, id) and not @is_inside_sound(site, id))
  expect Set.of(plan.ledger.pieces.keys()) == Set.of(tops)
  for id, piece in plan.ledger.pieces { expect @jobs[id].model() == piece.photos }
  for photo, fate in plan.fates(site) {
    :left_out(reason) = fate else continue
    expect not (plan.is_finished and reason is :not_reached)
    ended = @jobs[reason.job() else continue]
    expect ended.job.work is :build(group) and group.has(photo)
    expect (reason is :not_placed(_)) == (ended.model() is some(placed) and not placed.has(photo))
  }
}

fn Account.on_disk(self) -> List<Id> {
  made = @jobs.keys().filter(id => @jobs[id].model() is not none)
  made.filter(id => not @missing.has(id) and not @removed.has(id))
}

// The models that the report lists are those that some photograph is listed under. Those that
// aren't sound are set aside, and stay.
fn Account.sweep(edit self, site: Survey, all_fates: [Fate]) {
  needless = @on_disk().filter(id => @is_sound(site, id) and not all_fates.has(:placed(id)))
  @removed.extend(needless)
}

fn choose_policy(edit chance: random.Rng) -> Policy {
  Policy {
    ..usual,
    min_shared: 1 + chance.below(3),
    max_group_size: 6 + chance.below(8),
    retries: u8(chance.below(3)),
    join_memory_per_photo: 1 + 40 * chance.below(2),
  }
}

test "the rules hold through any stops, corrections and options" (rough: RoughSite, seed: u64) {
  live_through(rough, seed)
}

test "the rules hold when some of the runs have --clean" (rough: RoughSite, seed: u64) {
  live_through(rough, seed, may_clean: true)
}

// The failed bridge of a model that was set aside came back onto a seam as the parts grew. That run
// didn't count it, and the next one did.
test "a set-aside model's failed join is reported the same by every run" {
  live_through(RoughSite { size: 70, gaps: [], extra_overlaps: [], changes: [] }, 0)
}

// A build that an earlier run had forgotten kept the gaps open after a later one had finished.
test "a run that finishes settles what the stopped ones before it forgot" {
  live_through(RoughSite { size: 70, gaps: [9], extra_overlaps: [], changes: [0, 1] }, 1)
}

// A piece that was removed passed its failed joins on to an earlier build of the same group, but
// only in the next run.
test "a removed piece's failed joins are reported the same by every run" {
  live_through(
    RoughSite { size: 33, gaps: [16, 18], extra_overlaps: [], changes: [22] },
    1,
    may_clean: true,
  )
}

// One of its builds was in another piece, which was then removed in turn.
test "a removed piece isn't made again a second time" {
  live_through(
    RoughSite { size: 22, gaps: [], extra_overlaps: [], changes: [2, 0] },
    17,
    may_clean: true,
  )
}

// Job 72 repeats job 16's group while that's set aside, and is removed before it's restored.
test "a removed piece is made again even if an earlier build had its group" {
  rough = RoughSite {
    size: 70,
    gaps: [2, 5],
    extra_overlaps: [(16, 29, 86)],
    changes: [0, 8, 57, 53],
  }

  live_through(rough, 4, may_clean: true)
}

fn live_through(rough: RoughSite, seed: u64, may_clean: Bool = false) {
  var folder = Folder {}, account = Account {}, chance = random.new(seed)
  stage_names: [Text] = ["I", "II", ""]
  for _ in 0..5 {
    // Each survey has mistakes of its own, and sometimes a model is missing or damaged for a while.
    stages = rough.survey().stages.map(stage => {
      if chance.below(30) == 0 { copy stage_names[chance.below(3)] } else { copy stage }
    })

    site = sites.survey_of(stages, rough.overlaps())
    account.missing = Set.of(folder.lists.keys().filter(_ => chance.below(10) == 0))
    hidden = account.missing.map(id => (id, folder.lists.swap_remove(id) else panic("it's a key")))
    account.damaged = Set.of(folder.lists.keys().filter(_ => may_clean and chance.below(10) == 0))
    folder.damaged = account.damaged

    policy = choose_policy(edit chance)
    stop_after = if chance.below(2) == 0 { chance.below(12) } else { Int.max_value() }
    is_reliable = chance.below(2) == 0
    cleans = may_clean and chance.below(2) == 0
    plan = folder.resume(
      site,
      policy,
      seed,
      stop_after: stop_after,
      cleans: cleans,
      tool: (id, job, given) => {
        account.expect_is_new(site, job)
        var outcome = misbehave(edit chance, site, given)
        account.jobs[id] = Ended { job, given, outcome }
        if is_reliable and not account.is_remembered(site, id) { outcome = :placed(given) }
        account.jobs[id] = Ended { job, given, outcome }
        if cleans and job.work is :join(join) and account.jobs[id].model() is not none {
          account.removed.extend([join.left, join.right])
        }

        outcome
      },
    )

    account.expect_is_true(site, plan)
    if cleans and plan.is_finished { account.sweep(site, plan.fates(site)) }
    expect Set.of(folder.lists.keys()) == Set.of(account.on_disk())
    expect not (plan.is_finished and results(site, plan).contains("stopped"))
    if plan.is_finished and is_reliable {
      again = folder.resume(site, policy, seed, (_, _, _) => panic("no job is run"))
      expect results(site, again) == results(site, plan)
    }

    for (id, list) in hidden { folder.lists[id] = list }
  }
}
