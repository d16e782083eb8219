// The ledger of finished pieces and running jobs. Every job starts and ends here, so the rules hold
// whatever the planner proposes and whatever the tool answers.
import ./counts
import ./survey { Photo, all_from }

// A job's number. A piece has the number of the job that made it.
pub type Id = Size

// A finished model, and the photographs that were successfully placed in it.
pub data Piece { stage: Text, photos: Set<Photo> }

// `bridge` is the shared photographs by which the tool is to line the two pieces up.
pub data Join { left: Id, right: Id, bridge: Set<Photo> }
pub type Work = build(Set<Photo>) | join(Join)
pub data Job { stage: Text, work: Work, memory: Size }

pub data Rules { min_shared: Size, memory_limit: Size, max_jobs: Size }

// Why the tool's model wasn't accepted.
pub type Flaw = nothing_placed | foreign_photo | too_few_placed | lost_photos

pub type Ledger {
  pub readonly rules: Rules,
  pub readonly stages: List<Text>,
  pub readonly pieces: Map<Id, Piece> = Map(),
  pub readonly running: Map<Id, Job> = Map(),
  next_id: Id = 1,
}
  // No model mixes stages, or has a photograph whose stage wasn't recorded.
  claim every _, piece in @pieces { all_from(@stages, piece.photos, piece.stage) }
  claim every _, job in @running { is_sound(job, @stages, @pieces, @rules.min_shared) }
  claim @running.values().sum(job => job.memory) <= @rules.memory_limit
  claim @running.size <= @rules.max_jobs

  // No piece is in two joins at once.
  claim every id, job in @running {
    every other_id, other in @running { id == other_id or are_apart(job, other) }
  }

  // A new piece never takes the place of another.
  claim every id, _ in @pieces { id < @next_id }
  claim every id, _ in @running { id < @next_id and not @pieces.has(id) }

  // A photograph that was placed stays placed.
  claim every method {
    every photo: Photo {
      if is_placed(old @pieces, photo) { is_placed(@pieces, photo) }
    }
  }

  // A piece that has been joined never comes back.
  claim every method {
    every id: Id {
      if (old self).is_gone(id) { @is_gone(id) }
    }
  }

  // The rules and the stages are always those that the ledger began with.
  claim every method { @rules == old @rules and @stages == old @stages }

// The job has ended, and its model isn't a piece.
pub spec fn Ledger.is_gone(self, id: Id) -> Bool {
  id < @next_id and not @pieces.has(id) and not @running.has(id)
}

// A job keeps to one stage, and a join's pieces have both placed enough of the same photographs.
spec fn is_sound(job: Job, stages: [Text], pieces: Map<Id, Piece>, min_shared: Int) -> Bool {
  match job.work {
    :build(group) => all_from(stages, group, job.stage)
    :join(join) => join.left != join.right
      and join.bridge.size >= min_shared
      and pieces.get(join.left) is some(left)
      and pieces.get(join.right) is some(right)
      and left.stage == job.stage
      and right.stage == job.stage
      and every photo in join.bridge { left.photos.has(photo) and right.photos.has(photo) }
  }
}

// The job is sound, and no running job has either of its pieces.
pub spec fn Ledger.is_free_to_run(self, job: Job) -> Bool {
  is_sound(job, @stages, @pieces, @rules.min_shared)
    and every _, other in @running { are_apart(job, other) }
}

pub spec fn are_apart(job: Job, other: Job) -> Bool {
  if job.work is :join(join) { not other.takes(join.left) and not other.takes(join.right) }
}

// The photograph goes into the job, as one of its group or in one of its pieces.
spec fn is_given(job: Job, pieces: Map<Id, Piece>, photo: Photo) -> Bool {
  match job.work {
    :build(group) => group.has(photo)
    :join(join) => is_placed_in(pieces, join.left, photo) or is_placed_in(pieces, join.right, photo)
  }
}

pub spec fn is_placed(pieces: Map<Id, Piece>, photo: Photo) -> Bool {
  any _, piece in pieces { piece.photos.has(photo) }
}

pub spec fn is_placed_in(pieces: Map<Id, Piece>, id: Id, photo: Photo) -> Bool {
  pieces.get(id) is some(piece) and piece.photos.has(photo)
}

// A build has to place two photographs, and a join has to keep all that its pieces had. No model is
// empty.
spec fn is_complete(job: Job, pieces: Map<Id, Piece>, placed: Set<Photo>) -> Bool {
  match job.work {
    :build(_) => placed.size >= 2
    :join(_) => not placed.is_empty() and every id, piece in pieces {
      if job.takes(id) {
        every photo in piece.photos { placed.has(photo) }
      }
    }
  }
}

// A model is acceptable if it's complete, and has only photographs that its job was given.
pub spec fn is_acceptable(job: Job, pieces: Map<Id, Piece>, placed: Set<Photo>) -> Bool {
  is_complete(job, pieces, placed) and every photo in placed { is_given(job, pieces, photo) }
}

pub spec fn Job.builds(self, photo: Photo) -> Bool { @work is :build(group) and group.has(photo) }

pub fn Job.takes(self, piece: Id) -> Bool {
  @work is :join(join) and (join.left == piece or join.right == piece)
}

// `pieces` are from earlier runs, whose jobs all had numbers below `next_id`.
pub fn Ledger.new(
  rules: Rules,
  take stages: List<Text>,
  take pieces: Map<Id, Piece> = Map(),
  next_id: Id = 1,
) -> Ledger {
  proved require can_begin_with(stages, pieces, next_id)
  claim result.rules == rules and result.stages == old stages
  claim identical(result.pieces, old pieces) and result.running.is_empty()

  Ledger { rules, stages, pieces, next_id }
}

pub spec fn can_begin_with(stages: [Text], pieces: Map<Id, Piece>, next_id: Id) -> Bool {
  every id, piece in pieces { id < next_id and all_from(stages, piece.photos, piece.stage) }
}

pub fn Ledger.has_room(self, memory: Size) -> Bool {
  @running.size < @rules.max_jobs
    and @running.values().sum(job => job.memory) + memory <= @rules.memory_limit
}

pub fn Ledger.is_busy(self, piece: Id) -> Bool { @running.any((_, job) => job.takes(piece)) }

fn Ledger.allows(self, job: Job) -> Bool {
  match job.work {
    :build(group) => group.all(photo => @is_from(photo, job.stage))
    :join(join) => join.left != join.right
      and join.bridge.size >= @rules.min_shared
      and @can_join(join.left, job.stage, join.bridge)
      and @can_join(join.right, job.stage, join.bridge)
  }
}

fn Ledger.is_from(self, photo: Photo, stage: Str) -> Bool {
  not stage.is_empty() and photo < @stages.size and @stages[photo] == stage
}

fn Ledger.can_join(self, id: Id, stage: Str, bridge: Set<Photo>) -> Bool {
  piece = @pieces.get(id) else return false
  piece.stage == stage and piece.photos.has_all(bridge) and not @is_busy(id)
}

// Records that a job is running and returns its number, or returns none if it would break a rule.
pub fn Ledger.start(edit self, job: Job) -> Id? {
  claim identical(@pieces, old @pieces)
  claim if result is some(id) {
    identical(@running.get(id), some(job)) and is_without(old @running, @running, id)
  } else {
    identical(@running, old @running)
  }

  // A job is refused only if it would break a rule.
  claim (result is not none)
    == ((old self).is_free_to_run(job)
      and old @running.size < @rules.max_jobs
      and (old @running).values().sum(other => other.memory) + job.memory <= @rules.memory_limit)

  if not @has_room(job.memory) or not @allows(job) { return none }
  id = @next_id
  @next_id = Id.of(id + 1) else counts.overflow()
  @running[id] = job
  id
}

// `fewer` has the same jobs as `jobs`, but for the one with this number.
spec fn is_without(fewer: Map<Id, Job>, jobs: Map<Id, Job>, id: Id) -> Bool {
  not fewer.has(id)
    and every other: Id { other == id or identical(fewer.get(other), jobs.get(other)) }
}

// Ends a job that made no model.
pub fn Ledger.abandon(edit self, id: Id) {
  claim identical(@pieces, old @pieces)
  claim is_without(@running, old @running, id)

  _ = @running.swap_remove(id)
}

// What's wrong with a running job's model, if it has these photographs.
pub fn Ledger.flaw(self, id: Id, placed: Set<Photo>) -> Flaw? {
  require @running.has(id)
  claim (result is none) == is_acceptable(@running[id], @pieces, placed)

  if placed.is_empty() { return :nothing_placed }
  match @running[id].work {
    :build(group) => {
      if not group.has_all(placed) { return :foreign_photo }
      if placed.size < 2 { return :too_few_placed }
    }
    :join(join) => {
      left = @pieces[join.left].photos
      right = @pieces[join.right].photos
      if not placed.all(photo => left.has(photo) or right.has(photo)) { return :foreign_photo }
      if not placed.has_all(left) or not placed.has_all(right) { return :lost_photos }
    }
  }

  none
}

// Ends a job whose model has these photographs. Unless it has a flaw, the model becomes a piece,
// and replaces any that it was joined from.
pub fn Ledger.complete(edit self, id: Id, placed: Set<Photo>) -> Flaw? {
  require @running.has(id)
  spec ending = old @running[id]
  claim is_without(@running, old @running, id)

  claim result == (old self).flaw(id, placed)
  claim (result is none) == is_acceptable(ending, old @pieces, placed)
  claim if result is not none { identical(@pieces, old @pieces) }
  claim if result is none { @pieces.get(id) is some(made) and made.photos == placed }

  // No other piece is made, and only those that were joined are removed.
  claim every other: Id {
    if result is none and other != id {
      if ending.takes(other) {
        not @pieces.has(other)
      } else {
        identical(@pieces.get(other), (old @pieces).get(other))
      }
    }
  }

  flaw = @flaw(id, placed)
  job = @running.swap_remove(id) else panic("the job is running")
  if flaw is not none { return flaw }
  if job.work is :join(join) {
    _ = @pieces.swap_remove(join.left)
    _ = @pieces.swap_remove(join.right)
  }

  @pieces[id] = Piece { stage: job.stage, photos: placed }
  none
}
