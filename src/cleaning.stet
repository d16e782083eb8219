// Removes the models that nobody will open, for --clean. Trouble here only wastes space, so it's
// logged, and never stops the run.
import cores
import io
import ./journal { Entry }
import ./ledger { Id }
import ./tool

// Removes the models that an entry names. It has to be in the record already.
pub fn carry_out(out: Path, entry: Entry) {
  for id in entry.removals() { remove_model(out, id) }
}

fn remove_model(out: Path, id: Id) {
  // Models can be large, and removing one mustn't hold up the running jobs' time limits.
  was_there = cores.without_blocking(() => {
    // A Folder follows no link, not even one in the place of the job's own folder.
    folder = io.Folder.open_to_edit(out)
    if folder.stat(tool.model_folder(id)) is none { return false }
    folder.remove_tree(tool.model_folder(id), durable: false)
    true
  }) catch e {
    return Log.line("job {id}: couldn't remove its model: {e}")
  }

  if was_there { Log.line("job {id}: removed its model") }
}
