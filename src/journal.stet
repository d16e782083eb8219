// The record that a run keeps in its output folder, so that it can be resumed. Entries are added to
// one file, and count once a second file, the seal, has their total size and checksum. So whatever
// a stop leaves half written is beyond the seal, and can be told from damage.
import crc
import file_trees
import io
import json { Json }
import ./ledger { Id }
import ./planner { Setback }
import ./regroup { Retry }

const entries_name = "record.jsonl"
const seal_name = "record.seal"

// Photographs go by name here, since their positions in the survey may change.
pub type Entry =
  | began
  | build(Build)
  | join(Join)
  | finished(pieces: List<Id>)  // A run had nothing left to do.
  | cleaned(Cleaning)           // It then removed all models but those reported or set aside.

pub Entry is Json { is_saved = true }

// A job that has ended. It made a model unless it has a setback. Older versions didn't record that
// model's `files`.
pub data Build {
  id: Id,
  setback: Setback?,
  group: List<Text>,
  placed: List<Text>,
  retry: Retry<Text>? = none,
  remakes: Id? = none,  // The spare that it was to make again.
  files: List<File>? = none,
}

pub data Join {
  id: Id,
  setback: Setback?,
  left: Id,
  right: Id,
  bridge: List<Text>,
  removed: (Id, Id)? = none,  // Its two pieces, if it succeeded under --clean.
  files: List<File>? = none,
}

// A file that a model had when its job ended. `name` is its path within the model's folder.
pub data File { name: Text, size: Int }

pub data Cleaning { removed: List<Id>, reported: List<Id>, spares: List<SavedId> }

// A spare's number. The record wraps it in an object, where older versions had a second field.
pub data SavedId { id: Id }
pub SavedId is Json { removed = ["awaited_join"] }

// The jobs whose models may be removed once this entry is in the record. A stop can leave any part
// of those, so no later run uses them.
pub fn Entry.removals(self) -> List<Id> {
  match self {
    :join(join) if join.removed is some((left, right)) => [left, right]
    :cleaned(cleaning) => cleaning.removed
    else => []
  }
}

pub spec fn Entry.is_model(self, id: Id) -> Bool {
  match self {
    :build(build) => build.id == id and build.setback is none
    :join(join) => join.id == id and join.setback is none
    :began | :finished(_) | :cleaned(_) => false
  }
}

data Seal { size: Size, checksum: u32 }
Seal is Json { is_saved = true }

pub type Journal { out: Path, seal: Seal }

pub table Refusal | description: Str {
  no_record       | "the folder isn't empty, and has no record of a run to resume"
  damaged         | "the record of its run is damaged"
}

// Begins the record of a new run, in an empty folder.
pub fn begin(out: Path) -> Journal {
  seal = Seal { size: 0, checksum: 0 }
  io.save("{out}/{seal_name}", json.encode(seal))
  Journal { out, seal }
}

// Reads the record that a folder has, or begins one if the folder is empty.
pub fn resume(out: Path) -> (Journal, List<Entry>) {
  // A run that was killed as it began may have left part of its first seal.
  names = io.list_names(out).filter(name => not file_trees.is_unfinished(name))
  if names.is_empty() { return (begin(out), []) }
  if not names.has(seal_name) {
    fail if names.has(entries_name) { Refusal.damaged } else { Refusal.no_record }
  }

  seal = json.decode_saved<Seal>(io.read("{out}/{seal_name}")) catch json.Error(_) {
    fail Refusal.damaged
  }

  written = if names.has(entries_name) { io.read("{out}/{entries_name}") } else { [] }
  sealed = written.slice(0, seal.size) else fail Refusal.damaged
  if crc.crc32(0, sealed) != seal.checksum { fail Refusal.damaged }
  text = sealed.utf8() else fail Refusal.damaged
  entries = text.lines().map(line => json.decode_saved<Entry>(line)) catch _ {
    fail Refusal.damaged
  }

  (Journal { out, seal }, entries)
}

// Once this returns, the entry outlasts a kill or a power cut.
pub fn Journal.add(edit self, entry: Entry) {
  // The seal never covers bytes that aren't safely on the disk.
  claim before io.save(_, _, _) { io.File.sync returned _ }
  claim if succeeds { io.save(_, _, true) returned _ }

  line = "{json.encode(entry)}\n"
  file = io.open_to_write("{@out}/{entries_name}")
  file.resize(@seal.size)
  file.write_at(@seal.size, line)
  file.sync()

  seal = Seal { size: @seal.size + line.size, checksum: crc.crc32(@seal.checksum, line) }
  io.save("{@out}/{seal_name}", json.encode(seal))
  @seal = seal
}
