// Removes the models that nobody will open, for --clean. Trouble here only wastes space, so it's
// logged, and never stops the run.
import cores
import io
import tasks
import ./history
import ./journal { Entry, Journal }
import ./ledger { Id }
import ./models { Judgment }
import ./planner { Planner }
import ./tool

// Removes the model of every job but those that a finished run has reported, or has set aside.
// If this fails, it has removed nothing, and nothing more may be added to the record.
pub fn sweep(out: Path, plan: Planner, reported: Set<Id>, judged: Judgment, edit record: Journal) {
  claim every remove_model(_, id) returned _ { not reported.has(id) and not judged.must_keep(id) }
  claim before remove_model(place, id) {
    place == out and any Journal.add(_, added) returned _ { added.removals().has(id) }
  }

  folder = io.Folder.open_to_read(out)
  present =
    tool.list_jobs(folder).keys().sorted().filter(id => id > 0 and may_have_model(folder, id))
  for id in present {
    if judged.must_keep(id) { Log.line("job {id}: kept its set-aside model") }
  }

  entry = history.entry_for_sweep(plan, reported, judged, present)
  if entry.removals().is_empty() { return }
  record.add(entry)
  carry_out(out, entry)
}

// If it can't be looked at, the attempt to remove it will say why.
fn may_have_model(out: io.Folder, id: Id) -> Bool {
  (out.stat(tool.model_folder(id)) is not none) catch _ { true }
}

// Removes the models that an entry names. It has to be in the record already.
pub fn carry_out(out: Path, entry: Entry) {
  claim every remove_model(_, id) returned _ { entry.removals().has(id) }

  for id in entry.removals() {
    if tasks.is_canceled() { return }
    remove_model(out, id)
  }
}

fn remove_model(out: Path, id: Id) {
  claim before io.Folder.remove_tree(folder, path, _) {
    path == "jobs/{id}/model" and any io.Folder.open_to_edit(place) returned opened {
      place == out and identical(opened, folder)
    }
  }

  // Models can be large, and removing one mustn't hold up the running jobs' time limits.
  was_there = cores.without_blocking(() => {
    // A Folder follows no link, not even one in the place of the job's own folder.
    folder = io.Folder.open_to_edit(out)
    if folder.stat(tool.model_folder(id)) is none { return false }
    folder.remove_tree(tool.model_folder(id))
    true
  }) catch e {
    return Log.line("job {id}: couldn't remove its model: {e}")
  }

  if was_there { Log.line("job {id}: removed its model") }
}
