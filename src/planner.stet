// Decides which job to run next, from how the earlier ones went. It uses no files or processes.
import ./counts
import ./fates { Fate, Reason }
import ./gaps
import ./groups { GroupKey, is_buildable }
import ./history { History }
import ./ledger {
  Flaw, Id, Job, Join, Ledger, Piece, Rules, are_apart, is_acceptable, is_placed, is_placed_in,
}
import ./policy { Policy }
import ./regroup { Regrouper, Retry }
import ./seams { FailedJoin, Seams }
import ./spares { Spares }
import ./survey { Photo, Survey }

// How a run of the tool ended.
pub type Outcome = placed(Set<Photo>) | failed(Setback)

// A resume forgets a job whose cause may have been mended.
pub table Setback | description: Str                    | is_forgotten: Bool {
  bad_fit         | "the tool found no good fit"        | false
  crashed         | "the tool crashed"                  | true
  timed_out       | "the tool ran out of time"          | true
  unusable        | "the tool's model was unusable"     | true
  lost_photos     | "the joined model lost photographs" | false
}

pub type Planner {
  pub readonly policy: Policy,
  pub readonly ledger: Ledger,
  pub readonly seams: Seams,
  pub readonly is_finished: Bool = false,
  pub readonly spares: Spares,
  regrouper: Regrouper,
  waiting: Deque<Set<Photo>> = Deque(),
  // Jobs to run again with all of the memory. Nothing overtakes them, so their pieces stay free.
  reruns: Deque<Job> = Deque(),
  // For each photograph that a build has left out, the latest reason.
  pub readonly misses: Map<Photo, Reason> = Map(),
  // The survey that the plan was made for, which every later call has to pass.
  pub readonly site: ProofOnly<Survey>,
}
  // The ledger goes by the survey's stages and the operator's limits.
  claim @ledger.stages == @site.stages
  claim @ledger.rules.min_shared == @policy.min_shared
  claim @ledger.rules.memory_limit == @policy.memory_limit
  claim @ledger.rules.max_jobs == @policy.max_jobs
  claim every method { @policy == old @policy and identical(@site, old @site) }

  // The ledger will accept any job that's planned from these, once there's room for it.
  claim @regrouper.policy == @policy and @seams.bridge_size == @policy.min_shared
  claim every group in @waiting { is_buildable(@ledger.stages, group, @policy.group_size()) }
  claim @spares.fit(@ledger.stages, @policy.group_size())
  claim @seams.agree_with(@ledger.pieces)
  claim every job in @reruns {
    @ledger.is_free_to_run(job) and job.memory == @policy.memory_limit
  }
  claim every at, job in @reruns.items() {
    every other_at, other in @reruns.items() { at == other_at or are_apart(job, other) }
  }

  // A job that's to be run again keeps its place, and a finished run has no job left.
  claim @ledger.running.size + @reruns.size <= @policy.max_jobs
  claim if @is_finished {
    @ledger.running.is_empty() and @reruns.is_empty() and @waiting.is_empty()
  }

  // Every join that hasn't ended is on a seam that has a try left for it.
  claim every _, job in @ledger.running { has_try_left(@seams, job) }
  claim every job in @reruns { has_try_left(@seams, job) }

  // No photograph that could be built is forgotten.
  claim every _, miss in @misses { miss is :not_placed(_) | :build_failed(_, _) }
  claim every photo in 0..@site.size() {
    not @site.has_overlap(photo)
      or @misses.has(photo)
      or is_placed(@ledger.pieces, photo)
      or is_waiting(@waiting, photo)
      or is_being_built(@ledger.running, photo)
      or is_to_be_rerun(@reruns, photo)
  }

spec fn is_waiting(waiting: Deque<Set<Photo>>, photo: Photo) -> Bool {
  opaque
  any group in waiting { group.has(photo) }
}

spec fn is_being_built(running: Map<Id, Job>, photo: Photo) -> Bool {
  opaque
  any _, job in running { job.builds(photo) }
}

spec fn is_to_be_rerun(reruns: Deque<Job>, photo: Photo) -> Bool {
  opaque
  any job in reruns { job.builds(photo) }
}

spec fn has_try_left(known_seams: Seams, job: Job) -> Bool {
  if job.work is :join(join) {
    known_seams.between.get(seams.pair(join.left, join.right)) is some(seam)
      and seam.tries < known_seams.max_tries
  }
}

// Why a run ends. Whenever a job starts or ends, one of these numbers falls while those before it
// don't rise, and that can't go on forever.
pub spec fn Planner.work_left(self) -> (Int, Int, Int, Int, Int) {
  claim result.0 >= 0 and result.1 >= 0 and result.2 >= 0 and result.3 >= 0 and result.4 >= 0

  (
    @regrouper.tries_left(@site.size()) + @spares.left(),
    @builds_left(),
    @ledger.pieces.size,
    @seams.tries_left(),
    3 * @policy.max_jobs - @steps_taken(),
  )
}

spec fn Planner.builds_left(self) -> Int {
  @waiting.size
    + @ledger.running.values().count(job => job.work is :build(_))
    + @reruns.items().count(job => job.work is :build(_))
}

// A job takes at most three steps before it's settled: it starts, crashes, and starts again with
// all of the memory.
spec fn Planner.steps_taken(self) -> Int {
  @ledger.running.size
    + 2 * @reruns.size
    + 2 * @ledger.running.values().count(job => job.memory >= @policy.memory_limit)
}

pub fn Planner.new(site: Survey, policy: Policy, past: History = History {}) -> Planner {
  proved require policy.is_workable() and past.fits(site)
  claim never panics except [counts.overflow]
  claim terminates
  claim result.policy == policy and identical(result.site, site)
  claim identical(result.ledger.pieces, past.judged.pieces)
    and identical(result.misses, past.misses)

  Policy { min_shared, memory_limit, max_jobs, .. } = policy
  rules = Rules { min_shared, memory_limit, max_jobs }
  first_groups = plan_groups(site, policy, past)
  var known_seams = Seams.new(min_shared, 1 + Int(policy.retries))
  known_seams.recall(past)
  var known_groups = Set.of(first_groups.map(group => GroupKey(group)))
  for _, group in past.groups { known_groups.add(GroupKey(group)) }
  known_spares = Spares.new(site, policy, past, edit known_groups)
  var regrouper = Regrouper.new(policy, known_groups)
  regrouper.recall(past)

  Planner {
    policy,
    ledger: Ledger.new(rules, site.stages, past.judged.pieces, past.next_id),
    seams: known_seams,
    spares: known_spares,
    regrouper,
    waiting: Deque.of(first_groups),
    misses: past.misses,
    site: proof_only(site),
  }
}

// The builds that use no retry.
fn plan_groups(site: Survey, policy: Policy, past: History) -> List<Set<Photo>> {
  proved require policy.is_workable() and past.fits(site)

  models = past.judged.pieces.values().map(piece => piece.photos)
  left_out = Set.of(past.misses.keys())
  new_groups = groups.divide(site, policy.group_size(), policy.anchor_size(), models, left_out)
  if models.is_empty() or (past.is_settled and new_groups.is_empty()) { return new_groups }
  new_groups + gaps.close(site, policy, models + new_groups, past.groups)
}

fn Planner.queue_builds(edit self, take new_groups: List<Set<Photo>>) {
  proved require not @is_finished
  proved require every group in new_groups {
    is_buildable(@ledger.stages, group, @policy.group_size())
  }

  claim identical(@waiting.items(), old @waiting.items() + old new_groups)

  for at, group in take new_groups {
    invariant identical(@waiting.items(), old @waiting.items() + (old new_groups)[..at])

    @waiting.push_back(group)
  }
}

// Starts a job, if there's one to do and room for it. A join that's waiting for memory isn't
// overtaken by builds.
pub fn Planner.start_next(edit self, site: Survey) -> (Id, Job)? {
  proved require identical(site, @site)
  claim never panics except [counts.overflow]
  claim terminates
  claim identical(@ledger.pieces, old @ledger.pieces) and identical(@misses, old @misses)
  claim if result is some((id, job)) { identical(@ledger.running.get(id), some(job)) }
  claim every id: Id {
    if (old @ledger).is_gone(id) { @ledger.is_gone(id) }
  }

  claim if result is none {
    @work_left() <= (old self).work_left()
  } else {
    @work_left() < (old self).work_left()
  }

  // The run never waits for a job when none is running.
  claim result is not none or @is_finished or not @ledger.running.is_empty()

  if @is_finished { return none }

  // Regrouping waits until all else is done, as two pieces may yet be joined by way of a third.
  // That may be a spare, so those come first.
  if @ledger.running.is_empty() and @propose() is none {
    @remake_spares(site)
    if @waiting.is_empty() { @regroup(site) }
    @is_finished = @waiting.is_empty()
    if @is_finished { return none }
  }

  job = try @propose()
  if not @ledger.has_room(job.memory) { return none }
  if not @reruns.is_empty() {
    _ = @reruns.pop_front()
  } else if job.work is :build(_) {
    _ = @waiting.pop_front()
  }

  id = @ledger.start(job) else panic("the planner proposed a job that breaks a rule")
  (id, job)
}

fn Planner.remake_spares(edit self, site: Survey) {
  proved require identical(site, @site) and not @is_finished
  claim identical(self, Planner { ..old self, spares: @spares, waiting: @waiting })
  claim @waiting.size >= old @waiting.size
  claim @work_left() <= (old self).work_left()

  @queue_builds(@spares.next_round(site, @policy, @ledger.pieces, @seams))
}

fn Planner.regroup(edit self, site: Survey) {
  proved require identical(site, @site) and not @is_finished
  claim identical(self, Planner { ..old self, regrouper: @regrouper, waiting: @waiting })
  claim @waiting.size >= old @waiting.size
  claim @work_left() <= (old self).work_left()

  all_fates = @fates(site)
  @queue_builds(@regrouper.cross_seams(site, @ledger.pieces, @seams, all_fates))
  @queue_builds(@regrouper.rescue_strays(site, @ledger.pieces, all_fates))
}

spec fn Planner.is_fit(self, job: Job) -> Bool {
  @ledger.is_free_to_run(job) and job.memory <= @policy.memory_limit and has_try_left(@seams, job)
}

fn Planner.propose(self) -> Job? {
  claim if result is some(job) { @is_fit(job) } else { @reruns.is_empty() and @waiting.is_empty() }

  if @reruns.first() is some(job) { return job }
  @next_join() else @next_build()
}

fn Planner.next_build(self) -> Job? {
  claim (result is none) == @waiting.is_empty()
  claim if result is some(job) {
    @is_fit(job) and job.work is :build(group) and identical(group, @waiting[0])
  }

  group = try @waiting.first()
  memory = @policy.build_memory(group.size) else panic("groups are sized to fit")
  Job { stage: @ledger.stages[group.key_at(0)], work: :build(group), memory }
}

// The smallest join goes first, so that pieces merge upward like a tournament.
fn Planner.next_join(self) -> Job? {
  claim never panics
  claim terminates
  claim if result is some(job) { @is_fit(job) and job.work is :join(_) }

  prove every sides in @seams.between.keys() {
    @ledger.pieces.has(sides.0) and @ledger.pieces.has(sides.1)
  }

  ready = @seams.between.keys().filter(((left, right)) => @is_ready_to_join(left, right))
  prove every sides in ready { @seams.between.has(sides) and @can_try(sides.0, sides.1) }
  (left, right) = try ready.min_by(((left, right)) => @size_of_both(left, right))
  prove @seams.between.has((left, right)) and @can_try(left, right)
  bridge = @seams.choose_bridge(left, right)
  prove seams.is_true_of(@ledger.pieces, (left, right), @seams.between[(left, right)])
  prove every photo in bridge {
    is_placed_in(@ledger.pieces, left, photo) and is_placed_in(@ledger.pieces, right, photo)
  }

  prove is_placed_in(@ledger.pieces, left, bridge.key_at(0))
    and is_placed_in(@ledger.pieces, right, bridge.key_at(0))
  prove @ledger.pieces[left].stage == @ledger.pieces[right].stage
  memory = @join_memory(left, right) else panic("a join that's ready fits")
  Job { stage: @ledger.pieces[left].stage, work: :join(Join { left, right, bridge }), memory }
}

spec fn Planner.can_try(self, left: Id, right: Id) -> Bool {
  @seams.has_bridge_left(left, right)
    and @can_afford(left, right)
    and every _, job in @ledger.running { not job.takes(left) and not job.takes(right) }
}

spec fn Planner.can_afford(self, left: Id, right: Id) -> Bool {
  @ledger.pieces.get(left) is some(a)
    and @ledger.pieces.get(right) is some(b)
    and @policy.base_memory + (a.photos.size + b.photos.size) * @policy.join_memory_per_photo
      <= @policy.memory_limit
}

fn Planner.is_ready_to_join(self, left: Id, right: Id) -> Bool {
  proved require @ledger.pieces.has(left) and @ledger.pieces.has(right)
  claim never panics
  claim if result { @can_try(left, right) }

  // A large piece waits for its neighbors to grow. Otherwise it would be joined again for every
  // group that's built.
  sizes = (@size_of(left), @size_of(right))
  is_lopsided = max(sizes.0, sizes.1) > 2 * min(sizes.0, sizes.1)
  if is_lopsided and not @waiting.is_empty() { return false }

  @seams.is_worth_trying(left, right)
    and @join_memory(left, right) is not none
    and not @ledger.is_busy(left)
    and not @ledger.is_busy(right)
}

pub fn Planner.size_of(self, piece: Id) -> Size { @ledger.pieces[piece].photos.size }

fn Planner.size_of_both(self, left: Id, right: Id) -> Size {
  require @ledger.pieces.has(left) and @ledger.pieces.has(right)
  claim never panics

  @size_of(left) + @size_of(right)
}

pub fn Planner.join_memory(self, left: Id, right: Id) -> Size? {
  require @ledger.pieces.has(left) and @ledger.pieces.has(right)
  claim never panics
  claim (result is not none) == @can_afford(left, right)

  @policy.join_memory(@size_of_both(left, right))
}

pub fn Planner.pieces_and_spares(self) -> List<Id> { @ledger.pieces.keys() + @spares.ids() }

// Returns none if the group uses no retry: it's one of the first, or is to make a spare again.
pub fn Planner.retry_for(self, group: Set<Photo>) -> Retry<Photo>? { @regrouper.retry_for(group) }

// What `finish` will make of this outcome.
pub fn Planner.verdict(self, id: Id, outcome: Outcome) -> Setback? {
  require @ledger.running.has(id)

  // A model is only held against its photographs for good if it names one. A build that places just
  // one is a bad fit.
  claim if outcome is :placed(photos) and photos.is_empty() { result == :unusable }
  claim if outcome is :placed(photos)
      and photos.size == 1
      and @ledger.running[id].builds(photos.key_at(0)) {
    result == :bad_fit
  }

  match outcome {
    :placed(photos) => setback_for(try @ledger.flaw(id, photos))
    :failed(setback) => setback
  }
}

// Ends a running job. Returns what went wrong, or none if the job made a piece.
pub fn Planner.finish(edit self, id: Id, outcome: Outcome) -> Setback? {
  require @ledger.running.has(id)
  claim never panics
  claim terminates
  claim @work_left() < (old self).work_left()
  spec ending = old @ledger.running[id]

  claim result == (old self).verdict(id, outcome)

  // A job that went wrong changes no piece, and one that didn't makes the tool's model a piece.
  claim if result is none {
    outcome is :placed(photos) and @ledger.pieces.get(id) is some(made) and made.photos == photos
  } else {
    identical(@ledger.pieces, old @ledger.pieces)
  }

  claim match outcome {
    :placed(photos) => (result is none) == is_acceptable(ending, old @ledger.pieces, photos)
    :failed(setback) => result == setback
  }

  // The pieces of a join that succeeded are gone, like those of earlier ones.
  claim every other: Id {
    if (old @ledger).is_gone(other) or (result is none and ending.takes(other)) {
      @ledger.is_gone(other)
    }
  }

  // A build is the reason for each photograph that it leaves out, unless it's to be run again.
  claim every photo: Photo {
    if not ending.builds(photo) or @reruns.size > old @reruns.size {
      @misses.get(photo) == (old @misses).get(photo)
    } else if result is some(setback) {
      @misses.get(photo) == :build_failed(job: id, setback: setback)
    } else {
      is_placed_in(@ledger.pieces, id, photo) or @misses.get(photo) == :not_placed(job: id)
    }
  }

  job = copy @ledger.running[id]
  setback = enter_in_ledger(edit @ledger, id, outcome)
  prove every _, other in @ledger.running { are_apart(other, job) and has_try_left(@seams, other) }
  prove every other in @reruns { are_apart(other, job) }
  prove every photo: Photo {
    if is_being_built(old @ledger.running, photo) {
      job.builds(photo) or is_being_built(@ledger.running, photo)
    }
  }

  prove every photo: Photo {
    if is_placed(old @ledger.pieces, photo) { is_placed(@ledger.pieces, photo) }
  }

  // The memory that a job needs is only an estimate, and a tool that runs out of it just crashes.
  if setback == :crashed and job.memory < @policy.memory_limit {
    @reruns.push_back(Job { ..job, memory: @policy.memory_limit })
    prove every photo: Photo {
      if ending.builds(photo) or is_to_be_rerun(old @reruns, photo) {
        is_to_be_rerun(@reruns, photo)
      }
    }

    return setback
  }

  match job.work {
    :build(group) => {
      note_misses(edit @misses, @ledger.pieces, id, group, setback)
      @spares.note_build(id, group, edit @seams)
      if setback is none { @seams.add_piece(@ledger.pieces, id, []) }
    }
    :join(join) => if setback is some(cause) {
      @seams.record_failure(join, FailedJoin { job: id, setback: cause })
    } else {
      @seams.add_piece(@ledger.pieces, id, [join.left, join.right])
      @regrouper.note_join([join.left, join.right], id)
    }
  }

  setback
}

fn note_misses(
  edit misses: Map<Photo, Reason>,
  pieces: Map<Id, Piece>,
  id: Id,
  group: Set<Photo>,
  setback: Setback?,
) {
  proved require setback is not none or pieces.has(id)
  claim every photo: Photo {
    if not group.has(photo) or (setback is none and is_placed_in(pieces, id, photo)) {
      misses.get(photo) == (old misses).get(photo)
    } else if setback is some(cause) {
      misses.get(photo) == :build_failed(job: id, setback: cause)
    } else {
      misses.get(photo) == :not_placed(job: id)
    }
  }

  for photo in group {
    if setback is some(cause) {
      misses[photo] = :build_failed(job: id, setback: cause)
    } else if not pieces[id].photos.has(photo) {
      misses[photo] = :not_placed(job: id)
    }
  }
}

fn enter_in_ledger(edit ledger: Ledger, id: Id, outcome: Outcome) -> Setback? {
  match outcome {
    :placed(photos) => setback_for(try ledger.complete(id, photos))
    :failed(setback) => {
      ledger.abandon(id)
      setback
    }
  }
}

table setback_for(flaw: Flaw) -> Setback {
  :nothing_placed => :unusable
  :foreign_photo  => :unusable
  :too_few_placed => :bad_fit
  :lost_photos    => :lost_photos
}

pub fn Planner.fates(self, site: Survey) -> List<Fate> {
  proved require identical(site, @site)
  claim result.size == site.size() and fates.agree_with(@ledger.pieces, result)
  claim every photo, fate in result { fates.is_true(site, @ledger.pieces, @misses, photo, fate) }

  // A run that has finished never says that it stopped before a photograph was built.
  claim if @is_finished {
    every fate in result { fate != :left_out(:not_reached) }
  }

  fates.list(site, @ledger.pieces, @misses)
}
