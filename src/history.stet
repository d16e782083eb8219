// Turns jobs into entries for the record, and entries into what a resumed run goes on from.
import ./counts
import ./fates { Reason }
import ./journal { Build, Cleaning, Entry, File }
import ./ledger { Id, Join, can_begin_with }
import ./models { Judgment }
import ./planner { Outcome, Planner }
import ./regroup { Retry }
import ./seams { FailedJoin, Sides }
import ./spares
import ./survey { Photo, Survey, all_from }

// What's kept from earlier runs. It's empty for a new one.
pub data History {
  judged: Judgment = Judgment {},
  next_id: Id = 1,
  // For each photograph that a remembered build has left out, the latest reason.
  misses: Map<Photo, Reason> = Map(),
  // The remembered builds' groups, but for any that couldn't be built again as they were.
  groups: Map<Id, Set<Photo>> = Map(),
  // The tries that those builds used, and the seams that they crossed.
  retries: List<Retry<Photo>> = [],
  crossings: List<Sides> = [],
  failed_joins: List<(Join, FailedJoin)> = [],
  // A run has finished with just these pieces and spares, and neither it nor any that has finished
  // since has a group that's forgotten.
  is_settled: Bool = false,
}

pub fn History.sides(self, left: Id, right: Id) -> Sides {
  Sides { left: @judged.heirs.of(left), right: @judged.heirs.of(right) }
}

// A model that's set aside may have many parts, and only those that the group reached count.
fn History.sides_of_crossing(self, seam: (Id, Id), group: Set<Photo>) -> Sides {
  var sides = @sides(seam.0, seam.1)
  sides.left.retain(id => @judged.pieces.get(id) is some(piece) and piece.photos.has_any(group))
  sides.right.retain(id => @judged.pieces.get(id) is some(piece) and piece.photos.has_any(group))
  sides
}

pub spec fn History.fits(self, site: Survey) -> Bool {
  can_begin_with(site.stages, @judged.pieces, @next_id) and are_misses(site, @misses)
}

spec fn are_misses(site: Survey, misses: Map<Photo, Reason>) -> Bool {
  every photo, miss in misses {
    photo < site.size() and miss is :not_placed(_) | :build_failed(_, _)
  }
}

// The entry for a running job that has just had this outcome, and has left these files in its
// model. `cleans` is --clean.
pub fn entry_for(
  site: Survey,
  plan: Planner,
  id: Id,
  outcome: Outcome,
  files: List<File>,
  cleans: Bool,
) -> Entry {
  claim every model: Id {
    result.is_model(model) == (model == id and plan.verdict(id, outcome) is none)
  }

  // With --clean, a join that succeeds removes its two pieces. No other job removes anything.
  claim every piece: Id {
    result.removals().has(piece)
      == (cleans and plan.verdict(id, outcome) is none and plan.ledger.running[id].takes(piece))
  }

  setback = plan.verdict(id, outcome)
  match plan.ledger.running[id].work {
    :build(group) => :build(Build {
      id,
      setback,
      group: names(site, group),
      placed: if setback is none and outcome is :placed(photos) { names(site, photos) } else { [] },
      retry: plan.retry_for(group).map(retry => Retry {
        photos: names(site, Set.of(retry.photos)),
        seam: retry.seam,
        anchor: retry.anchor.map(photo => copy site.name(photo)),
      }),
      remakes: plan.spares.remade_by(group),
      files: if setback is none { files } else { none },
    })
    :join(join) => :join(journal.Join {
      id,
      setback,
      left: join.left,
      right: join.right,
      bridge: names(site, join.bridge),
      removed: if cleans and setback is none { (join.left, join.right) } else { none },
      files: if setback is none { files } else { none },
    })
  }
}

// The entry for cleaning up after a finished run. `present` are the jobs that have models on the
// disk.
pub fn entry_for_sweep(plan: Planner, reported: Set<Id>, judged: Judgment, present: [Id]) -> Entry {
  claim every id: Id {
    result.removals().has(id)
      == (present.has(id) and not reported.has(id) and not judged.must_keep(id))
  }

  :cleaned(Cleaning {
    removed: present.filter(id => not reported.has(id) and not judged.must_keep(id)),
    reported: reported.keys(),
    spares: spares.among(plan.ledger.pieces, reported),
  })
}

fn names(site: Survey, photos: Set<Photo>) -> List<Text> {
  photos.keys().sorted().map(photo => copy site.name(photo))
}

// Leaves out the photographs that are no longer listed.
fn listed(site: Survey, photos: [Text]) -> Set<Photo> {
  claim every photo in result { photo < site.size() }

  Set.of(photos.filter_map(name => site.find(name)))
}

// `highest` is the highest job number in the folder, which may be that of a job that never ended.
pub fn recall(site: Survey, entries: [Entry], judged: Judgment, highest: Id) -> History {
  proved require every _, piece in judged.pieces {
    all_from(site.stages, piece.photos, piece.stage)
  }

  claim result.fits(site) and identical(result.judged, judged)

  // No number is used twice.
  claim result.next_id > highest and every entry in entries {
    (if entry is :build(build) { result.next_id > build.id })
      and if entry is :join(join) { result.next_id > join.id }
  }

  var past = History { judged }, last_id = highest
  for id, _ in judged.pieces { last_id = max(last_id, id) }
  var forgotten = Set<List<Text>>()
  kept = Set.of(judged.pieces.keys() + judged.spares.keys())
  for entry in entries {
    match entry {
      :began => forgotten.clear()
      :finished(pieces) => {
        past.is_settled = forgotten.is_empty() and (past.is_settled or Set.of(pieces) == kept)
      }
      // These may include a job that never ended, whose folder has since been deleted.
      :cleaned(cleaning) => for id in cleaning.removed { last_id = max(last_id, id) }
      :build(build) => {
        // A crash is made up for if its rerun is remembered.
        forgotten.swap_remove(build.group)
        if build.setback is some(setback) and setback.is_forgotten { forgotten.add(build.group) }
        last_id = max(last_id, build.id)
        if is_remembered(build, judged) { past.recall_build(site, build) }
      }
      :join(join) => {
        last_id = max(last_id, join.id)
        if join.setback is some(setback) and not setback.is_forgotten {
          failed = Join { left: join.left, right: join.right, bridge: listed(site, join.bridge) }
          past.failed_joins.push((failed, FailedJoin { job: join.id, setback }))
        }
      }
    }
  }

  past.next_id = Id.of(last_id + 1) else counts.overflow()
  past
}

fn is_remembered(build: Build, judged: Judgment) -> Bool {
  setback = build.setback else return not judged.set_aside.has(build.id)
  not setback.is_forgotten
}

fn History.recall_build(edit self, site: Survey, build: Build) {
  proved require are_misses(site, @misses)
  claim are_misses(site, @misses) and identical(@judged, old @judged)

  group = listed(site, build.group)
  if build.retry is some(retry) {
    if retry.seam is some(seam) { @crossings.push(@sides_of_crossing(seam, group)) }
    anchor = if retry.anchor is some(name) { site.find(name) } else { none }
    @retries.push(Retry { photos: listed(site, retry.photos).keys(), seam: retry.seam, anchor })
  }

  is_unchanged = group.size == build.group.size
    and group.all(photo => site.stages[photo] == site.stages[group.key_at(0)])
  if is_unchanged { @groups[build.id] = group }

  // After a correction, a build may say nothing about a photograph that it left out: a wrong one
  // spoiled its group, or it was tried with the wrong ones. It's then built as if it were new.
  if build.setback is some(setback) {
    if not is_unchanged { return }
    for photo in group {
      @misses[photo] = :build_failed(job: build.id, setback: setback)
    }
  } else {
    placed = listed(site, build.placed)
    stage = site.stages[placed.key_at(0)]
    for photo in group.difference(placed) {
      if site.stages[photo] == stage { @misses[photo] = :not_placed(job: build.id) }
    }
  }
}
