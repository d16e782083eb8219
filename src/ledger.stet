// The record of finished pieces and running jobs. Every job starts and ends here, so the rules hold
// whatever the planner proposes and whatever the tool answers.
import ./survey { Photo, all_from }

// A job's number. A piece has the number of the job that made it.
pub type Id = Size

// A finished model, and the photographs that were successfully placed in it.
pub data Piece { stage: Text, photos: Set<Photo> }

// `bridge` is the shared photographs by which the tool is to line the two pieces up.
pub data Join { left: Id, right: Id, bridge: Set<Photo> }
pub type Work = build(Set<Photo>) | join(Join)
pub data Job { stage: Text, work: Work, memory: Size }

pub data Rules { min_shared: Size, memory_limit: Size, max_jobs: Size }

// Why the tool's model wasn't accepted.
pub type Flaw = foreign_photo | too_few_placed | lost_photos

pub type Ledger {
  pub readonly rules: Rules,
  pub readonly stages: List<Text>,
  pub readonly pieces: Map<Id, Piece> = Map(),
  pub readonly running: Map<Id, Job> = Map(),
  next_id: Id = 1,
}
  // No model mixes stages, or has a photograph whose stage wasn't recorded.
  claim every _, piece in @pieces { all_from(@stages, piece.photos, piece.stage) }
  claim every _, job in @running { is_sound(job, @stages, @pieces, @rules.min_shared) }
  claim @running.values().sum(job => job.memory) <= @rules.memory_limit
  claim @running.size <= @rules.max_jobs

  // No piece is in two joins at once.
  claim every id, job in @running {
    every other_id, other in @running {
      if id != other_id and other.work is :join(join) {
        not job.takes(join.left) and not job.takes(join.right)
      }
    }
  }

  // A new piece never takes the place of another.
  claim every id, _ in @pieces { id < @next_id }
  claim every id, _ in @running { id < @next_id and not @pieces.has(id) }

// A job keeps to one stage, and a join's pieces have both placed enough of the same photographs.
spec fn is_sound(job: Job, stages: [Text], pieces: Map<Id, Piece>, min_shared: Int) -> Bool {
  match job.work {
    :build(group) => all_from(stages, group, job.stage)
    :join(join) => join.left != join.right
      and join.bridge.size >= min_shared
      and pieces.get(join.left) is some(left)
      and pieces.get(join.right) is some(right)
      and left.stage == job.stage
      and right.stage == job.stage
      and every photo in join.bridge { left.photos.has(photo) and right.photos.has(photo) }
  }
}

pub fn Job.takes(self, piece: Id) -> Bool {
  @work is :join(join) and (join.left == piece or join.right == piece)
}

pub fn Ledger.new(rules: Rules, take stages: List<Text>) -> Ledger { Ledger { rules, stages } }

pub fn Ledger.has_room(self, memory: Size) -> Bool {
  @running.size < @rules.max_jobs
    and @running.values().sum(job => job.memory) + memory <= @rules.memory_limit
}

pub fn Ledger.is_busy(self, piece: Id) -> Bool { @running.any((_, job) => job.takes(piece)) }

fn Ledger.allows(self, job: Job) -> Bool {
  match job.work {
    :build(group) => group.all(photo => @is_from(photo, job.stage))
    :join(join) => join.left != join.right
      and join.bridge.size >= @rules.min_shared
      and @can_join(join.left, job.stage, join.bridge)
      and @can_join(join.right, job.stage, join.bridge)
  }
}

fn Ledger.is_from(self, photo: Photo, stage: Str) -> Bool {
  not stage.is_empty() and photo < @stages.size and @stages[photo] == stage
}

fn Ledger.can_join(self, id: Id, stage: Str, bridge: Set<Photo>) -> Bool {
  piece = @pieces.get(id) else return false
  piece.stage == stage and piece.photos.has_all(bridge) and not @is_busy(id)
}

// Records that a job is running and returns its number, or returns none if it would break a rule.
pub fn Ledger.start(edit self, job: Job) -> Id? {
  claim identical(@pieces, old @pieces)
  claim if result is some(id) {
    @running.get(id) is some(started) and identical(started, job)
  }

  if not @has_room(job.memory) or not @allows(job) { return none }
  id = @next_id
  @next_id += 1
  @running[id] = job
  id
}

// Ends a job that made no model.
pub fn Ledger.abandon(edit self, id: Id) {
  claim identical(@pieces, old @pieces)

  _ = @running.swap_remove(id)
}

// Ends a job whose model has these photographs. Unless it has a flaw, the model becomes a piece,
// and replaces any that it was joined from.
pub fn Ledger.complete(edit self, id: Id, placed: Set<Photo>) -> Flaw? {
  require @running.has(id)
  claim if result is not none { identical(@pieces, old @pieces) }
  claim if result is none { @pieces.get(id) is some(made) and made.photos == placed }

  // A join that's accepted has all the photographs of both its pieces.
  claim every part, piece in old @pieces {
    if result is none and (old @running)[id].takes(part) {
      every photo in piece.photos { placed.has(photo) }
    }
  }

  // Each piece is either untouched, or is wholly inside the new one.
  claim every earlier, piece in old @pieces {
    (@pieces.get(earlier) is some(kept) and identical(kept, piece))
      or (result is none and every photo in piece.photos { placed.has(photo) })
  }

  job = @running.swap_remove(id) else panic("the job is running")
  match job.work {
    :build(group) => {
      if not group.has_all(placed) { return :foreign_photo }
      if placed.size < 2 { return :too_few_placed }
    }
    :join(join) => {
      left = @pieces[join.left].photos
      right = @pieces[join.right].photos
      if not placed.all(photo => left.has(photo) or right.has(photo)) { return :foreign_photo }
      if not placed.has_all(left) or not placed.has_all(right) { return :lost_photos }
      _ = @pieces.swap_remove(join.left)
      _ = @pieces.swap_remove(join.right)
    }
  }

  @pieces[id] = Piece { stage: job.stage, photos: placed }
  none
}
