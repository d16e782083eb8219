// Turns jobs into entries for the record, and entries into what a resumed run goes on from.
import ./counts
import ./fates { Reason }
import ./journal { Build, Entry, Join }
import ./ledger { Id, Piece, can_begin_with }
import ./models { Judgment }
import ./planner { Outcome, Planner }
import ./survey { Photo, Survey }

// What's kept from earlier runs. It's empty for a new one.
pub data History {
  pieces: Map<Id, Piece> = Map(),
  next_id: Id = 1,
  // For each photograph that a remembered build has left out, the latest reason.
  misses: Map<Photo, Reason> = Map(),
}

pub spec fn History.fits(self, site: Survey) -> Bool {
  can_begin_with(site.stages, @pieces, @next_id) and every photo, miss in @misses {
    photo < site.size() and miss is :not_placed(_) | :build_failed(_, _)
  }
}

// The entry for a running job that has just had this outcome.
pub fn entry_for(site: Survey, plan: Planner, id: Id, outcome: Outcome) -> Entry {
  setback = plan.verdict(id, outcome)
  match plan.record.running[id].work {
    :build(group) => :build(Build {
      id,
      setback,
      group: names(site, group),
      placed: if setback is none and outcome is :placed(photos) { names(site, photos) } else { [] },
    })
    :join(join) => :join(Join {
      id,
      setback,
      left: join.left,
      right: join.right,
      bridge: names(site, join.bridge),
    })
  }
}

fn names(site: Survey, photos: Set<Photo>) -> List<Text> {
  photos.keys().sorted().map(photo => copy site.name(photo))
}

// Leaves out the photographs that are no longer listed.
fn listed(site: Survey, photos: [Text]) -> Set<Photo> {
  Set.of(photos.filter_map(name => site.find(name)))
}

// `highest` is the highest job number in the folder, which may be that of a job that never ended.
pub fn recall(site: Survey, entries: [Entry], judged: Judgment, highest: Id) -> History {
  var past = History { pieces: judged.pieces }, last_id = highest
  for entry in entries {
    match entry {
      :build(build) => {
        last_id = max(last_id, build.id)
        if is_remembered(build, judged) { past.recall_build(site, build, judged) }
      }
      :join(join) => last_id = max(last_id, join.id)
    }
  }

  past.next_id = Id.of(last_id + 1) else counts.overflow()
  past
}

fn is_remembered(build: Build, judged: Judgment) -> Bool {
  setback = build.setback else return judged.build_stages.has(build.id)
  not setback.is_forgotten
}

// After a correction, a build may say nothing about a photograph that it left out: it was tried
// with the wrong ones, or a wrong one spoiled its group. It's then built as if it were new.
fn History.recall_build(edit self, site: Survey, build: Build, judged: Judgment) {
  group = listed(site, build.group)
  if build.setback is some(setback) {
    is_one_stage = group.all(photo => site.stages[photo] == site.stages[group.key_at(0)])
    if group.size < build.group.size or not is_one_stage { return }
    for photo in group {
      @misses[photo] = :build_failed(job: build.id, setback: setback)
    }
  } else {
    for photo in group.difference(listed(site, build.placed)) {
      if site.stages[photo] == judged.build_stages[build.id] {
        @misses[photo] = :not_placed(job: build.id)
      }
    }
  }
}
