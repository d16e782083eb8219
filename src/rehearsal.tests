// Runs a planner to its end against a pretend tool, and checks the rules at every step. It keeps
// its own account of what the tool has made, and doesn't rely on the ledger's.
import random
import ./history
import ./journal { Entry, File }
import ./ledger { Id, Job }
import ./models
import ./planner { Outcome, Planner }
import ./policy { Policy }
import ./report
import ./survey { Photo, Survey }

pub const usual = Policy {
  memory_limit: 1000,
  max_jobs: 3,
  max_group_size: 12,
  min_shared: 2,
  retries: 3,
  base_memory: 10,
  build_memory_per_photo: 20,
  join_memory_per_photo: 1,
}

pub const no_retries = Policy { ..usual, retries: 0, max_jobs: 1 }

// `tool` is given each job with all of the photographs that go into it. `seed` decides the order in
// which jobs end.
pub fn rehearse(
  site: Survey,
  policy: Policy,
  seed: u64,
  tool: fn(Id, Job, Set<Photo>) -> Outcome,
) -> Planner {
  var folder = Folder {}
  folder.resume(site, policy, seed, tool)
}

// Stands for an output folder.
pub data Folder {
  entries: List<Entry> = [],
  lists: Map<Id, List<Text>> = Map(),  // What each model's placed.txt says.
  damaged: Set<Id> = Set(),            // The models whose mesh has been cut short.
  highest: Id = 0,
}

fn Folder.add(edit self, entry: Entry) {
  @entries.push(entry)
  for id in entry.removals() { _ = @lists.swap_remove(id) }
}

// Every model has this file.
const mesh = File { name: "mesh.txt", size: 100 }

pub fn Folder.judge(self, site: Survey) -> models.Judgment {
  models.judge(
    site,
    @entries,
    id => Set.of((try @lists.get(id)).filter_map(name => site.find(name))),
    (id, _) => mesh.size - Int(@damaged.has(id)),
  ) catch e {
    panic("{e.name} isn't listed")
  }
}

// Goes on from what the folder holds, and is stopped once `stop_after` more jobs have ended.
pub fn Folder.resume(
  edit self,
  site: Survey,
  policy: Policy,
  seed: u64,
  tool: fn(Id, Job, Set<Photo>) -> Outcome,
  stop_after: Int = Int.max_value(),
  cleans: Bool = false,
) -> Planner {
  judged = @judge(site)
  var planner = Planner.new(site, policy, history.recall(site, @entries, judged, @highest))
  var order = random.new(seed), ended = 0, running = List<(Id, Job)>()
  var made = Map.of_pairs(judged.pieces.map((id, piece) => (id, piece.photos)))
  earlier_jobs = @highest
  @entries.push(:began)
  loop {
    while planner.start_next(site) is some(started) {
      expect started.0 == @highest + 1
      @highest = started.0
      running.push(started)
    }

    expect running.size <= policy.max_jobs
    expect running.sum(((_, job)) => job.memory) <= policy.memory_limit
    expect planner.is_finished == running.is_empty()
    if planner.is_finished {
      @entries.push(:finished(pieces: planner.pieces_and_spares()))
      if cleans {
        reported = report.write(site, planner).models
        @add(history.entry_for_sweep(planner, reported, judged, @lists.keys()))
      }
    }

    if running.is_empty() or ended == stop_after { return planner }

    (id, job) = running.remove(order.below(running.size))
    expect id - earlier_jobs <= 40 * site.size()  // The run ends.
    given = photos_given(job, made, policy)
    expect given.all(photo => site.stages[photo] == job.stage and site.has_stage(photo))

    outcome = tool(id, job, given)
    @add(history.entry_for(site, planner, id, outcome, [mesh], cleans))
    ended += 1
    if planner.finish(id, outcome) is none {
      :placed(photos) = outcome else panic("a failed job made a piece")
      expect given.has_all(photos)
      made[id] = photos
      @lists[id] = photos.map(photo => copy site.name(photo))
      if job.work is :join(join) {
        expect photos == given
        _ = made.swap_remove(join.left)
        _ = made.swap_remove(join.right)
      }
    }

    expect planner.ledger.pieces.size == made.size
    expect made.all((piece, photos) => planner.ledger.pieces[piece].photos == photos)
  }
}

// Resumes with a tool that never goes wrong.
pub fn work_well(edit folder: Folder, site: Survey, policy: Policy = no_retries) -> Planner {
  folder.resume(site, policy, 0, (_, _, given) => :placed(given))
}

fn photos_given(job: Job, made: Map<Id, Set<Photo>>, policy: Policy) -> Set<Photo> {
  match job.work {
    :build(group) => {
      expect 2 <= group.size <= policy.max_group_size
      expect job.memory >= policy.base_memory + group.size * policy.build_memory_per_photo
      group
    }
    :join(join) => {
      (left, right) = (made[join.left], made[join.right])
      expect join.bridge.size >= policy.min_shared
      expect left.has_all(join.bridge) and right.has_all(join.bridge)
      expect job.memory
        >= policy.base_memory + (left.size + right.size) * policy.join_memory_per_photo
      left.union(right)
    }
  }
}

// A tool that goes wrong in every way, in about half of its runs.
pub fn misbehave(edit chance: random.Rng, site: Survey, given: Set<Photo>) -> Outcome {
  match chance.below(12) {
    0 | 1 => :failed(:bad_fit)
    2 => :failed(:crashed)
    3 => :failed(:timed_out)
    4 => :placed(given.filter(_ => chance.below(4) > 0))
    5 => :placed(given.union(Set.of([Photo(chance.below(site.size()))])))
    else => :placed(given)
  }
}

// A tool that often goes wrong, but only in ways that are remembered.
pub fn fit_badly(edit chance: random.Rng, given: Set<Photo>) -> Outcome {
  match chance.below(4) {
    0 => :failed(:bad_fit)
    1 => {
      placed = given.filter(_ => chance.below(4) > 0)
      if placed.is_empty() { :failed(:bad_fit) } else { :placed(placed) }
    }
    else => :placed(given)
  }
}

// From the smallest to the largest.
pub fn piece_sizes(plan: Planner) -> List<Int> {
  plan.ledger.pieces.map((_, piece) => Int(piece.photos.size)).sorted()
}

pub fn largest(plan: Planner) -> Int { piece_sizes(plan).last() else 0 }

// All that a run writes for its user.
pub fn results(site: Survey, plan: Planner) -> Text {
  written = report.write(site, plan)
  written.summary + written.photographs_csv
}
