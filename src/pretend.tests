// A pretend tool for the tests that run the real main. A test chooses its quirk through the Bench,
// which also notes the most memory that its runs were given at once.
import file_details
import io
import system
import tasks

// What the pretend tool does, besides its work.
pub type Quirk =
  | none_at_all
  | wrecks_joins
  | hangs_in_joins
  | says(Text)
  | says_nothing
  | spoils(Mess)
  | moves_into_place(Text)

// Harm that the tool does to one path in one job's folder, once its work is done.
pub data Mess { job: Int, path: Text, harm: Harm }
pub type Harm = removed | made_a_file | made_a_folder | made_a_link | read_only | unreadable

// Paths within a job's folder that it may harm.
pub const job_paths: List<Text> = [
  "", "/log.txt", "/model", "/model/placed.txt", "/model/mesh", "/model/mesh/points", "/left",
  "/right/mesh", "/right/mesh/points",
]

pub shared port Bench = BenchState { quirk, set_quirk, enter, leave, peak }

pub data BenchState { chosen: Quirk = :none_at_all, memory: Int = 0, most_memory: Int = 0 }

pub fn BenchState.quirk(self) -> Quirk { @chosen }
pub fn BenchState.set_quirk(edit self, take quirk: Quirk) { @chosen = quirk }
pub fn BenchState.leave(edit self, memory: Int) { @memory -= memory }
pub fn BenchState.peak(self) -> Int { @most_memory }

pub fn BenchState.enter(edit self, memory: Int) {
  @memory += memory
  @most_memory = max(@most_memory, @memory)
}

pub fn pretend_tool() -> u8 {
  [action, folder, allowance] = Env.args() else panic("the tool takes three arguments")
  memory = allowance.to_int() else panic("the third is a number")
  Bench.enter(memory)
  _ = tasks.sleep(1m)
  Bench.leave(memory)
  exit_code = {
    if action == "build" { pretend_build("{folder}") } else { pretend_join("{folder}") }
  } catch _ {
    1
  }

  if Bench.quirk() is :spoils(mess) and folder.ends_with("/{mess.job}") {
    spoil(system.any_path("{folder}{mess.path}"), mess.harm) catch e { panic("{e}") }
  }

  if Bench.quirk() is :moves_into_place(path) {
    move_into_place(system.any_path("{folder}{path}")) catch e { panic("{e}") }
  }

  exit_code
}

// Leaves things as if `path` had been written under another name, and then moved as `mv` does.
fn move_into_place(path: Path) {
  if not io.exists(path) { return }
  io.rename(path, "{path}.draft")
  io.rename("{path}.draft", path, durable: false)
}

fn spoil(path: Path, harm: Harm) {
  if not io.exists(path) { return }
  if harm is not :read_only | :unreadable { io.remove_tree(path) }
  match harm {
    :removed => {}
    :made_a_file => io.save(path, "")
    :made_a_folder => io.make_folders(path)
    :made_a_link => file_details.make_symlink("/tmp", path)
    :read_only => file_details.chmod(path, 0o555)
    :unreadable => file_details.chmod(path, 0)
  }
}

fn pretend_build(folder: Path) -> u8 {
  io.make_folders("{folder}/model/mesh")
  io.save("{folder}/model/mesh/points", "points")
  match Bench.quirk() {
    :says_nothing => {}
    :says(text) => io.save("{folder}/model/placed.txt", text)
    else => io.copy_file("{folder}/photos.txt", "{folder}/model/placed.txt")
  }

  0
}

fn pretend_join(folder: Path) -> u8 {
  match Bench.quirk() {
    :wrecks_joins => {
      io.save("{folder}/left/placed.txt", "")
      io.remove_tree("{folder}/right/mesh")
      return 3
    }
    :hangs_in_joins => _ = tasks.sleep(24h)
    else => {}
  }

  left = io.read_text("{folder}/left/placed.txt")
  right = io.read_text("{folder}/right/placed.txt")
  for name in io.read_text("{folder}/bridge.txt").lines() {
    expect left.lines().has(name) and right.lines().has(name)
  }

  io.make_folders("{folder}/model/mesh")
  io.copy_file("{folder}/right/mesh/points", "{folder}/model/mesh/points")
  io.save("{folder}/model/placed.txt", left + right)
  0
}
