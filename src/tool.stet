// Runs the outside tool for one job, in a folder of that job's own. README.md has the protocol.
import cli
import cores
import exec
import io
import unix
import ./journal { File }
import ./ledger { Id, Job }
import ./planner { Outcome }
import ./survey { Photo, Survey }

const bad_fit_code = 3

// How much longer than any name a line of placed.txt may be, for its line ending or for spaces.
const line_padding = 1024

// How long the tool has to clean up before it's killed.
pub const grace = 3s

pub data Tool { program: cli.Setting, out: Path, time_limit: Duration }

// Where a job's files are, below the output folder.
pub fn job_folder(id: Id) -> Text { "jobs/{id}" }
pub fn model_folder(id: Id) -> Text { "{job_folder(id)}/model" }

// The numbers that the jobs' folders have.
pub fn list_jobs(out: io.Folder) -> Set<Id> {
  names = out.list_names("jobs") catch io.Error { reason: :missing, .. } { return Set() }
  Set.of(names.filter_map(name => Id.of(try name.parse_digits(10))))
}

// Returns how the job ended, and the files of any model that it made. Fails only for trouble that
// isn't this job's fault, such as a full disk or a missing tool.
pub fn Tool.run(self, site: Survey, id: Id, job: Job) -> (Outcome, List<File>) {
  // The tool is run once, and is held to the time limit and to the job's allowance.
  claim exec.run.calls.size <= 1
  claim before exec.run(_, start, timeout, _, _, _) {
    timeout == @time_limit
      and any limit in start.limits { limit.resource is :heap and is_cap_for(job, limit.hard) }
  }

  out = @out
  status = {
    // Models can be large, and copying one mustn't hold up the other jobs' time limits.
    cores.without_blocking(() => prepare(io.Folder.open_to_edit(out), site, id, job))
    @call(id, job)
  } catch e {
    // If the disk is full, this makes room for the report.
    @remove_copies(id)
    fail e
  }

  @remove_copies(id)
  match status {
    :exited(0) => {
      (placed, files) =
        read_model(io.Folder.open_to_read(out), site, id) else return (:failed(:unusable), [])

      // The report mustn't name a model that a power cut could take away. The tool may have moved
      // either folder into place, so their names are synced too.
      io.sync_tree("{out}/jobs/{id}/model")
      io.sync_parent("{out}/jobs/{id}/model")
      io.sync_parent("{out}/jobs/{id}")
      (:placed(placed), files)
    }
    :exited(code) if code == bad_fit_code => (:failed(:bad_fit), [])
    :timed_out => (:failed(:timed_out), [])
    else => (:failed(:crashed), [])
  }
}

// The cap is the job's allowance, or else this program's own limit where that's lower.
spec fn is_cap_for(job: Job, cap: Int) -> Bool {
  cap == job.memory
    or (cap < job.memory
      and any Process.resource_limit(resource) returned :ok(_, own) {
        resource is :heap and cap == own
      })
}

fn prepare(out: io.Folder, site: Survey, id: Id, job: Job) {
  folder = job_folder(id)
  out.make_folders(model_folder(id))
  match job.work {
    :build(group) => out.save("{folder}/photos.txt", name_lines(site, group), durable: false)
    :join(join) => {
      out.save("{folder}/bridge.txt", name_lines(site, join.bridge), durable: false)

      // The tool gets copies, so a join that fails halfway can't damage the pieces.
      copy_model(out, join.left, "{folder}/left")
      copy_model(out, join.right, "{folder}/right")
    }
  }
}

fn name_lines(site: Survey, photos: Set<Photo>) -> Text {
  photos.keys().sorted().map(photo => "{site.name(photo)}\n").join("")
}

fn copy_model(out: io.Folder, piece: Id, target: Str) {
  source = model_folder(piece)
  out.make_folders(target, durable: false)
  for entry in out.walk(source, _ => true) {
    if entry.stat.kind is :folder {
      out.make_folders("{target}/{entry.name}", durable: false)
    } else {
      out.copy_file("{source}/{entry.name}", "{target}/{entry.name}", durable: false)
    }
  }
}

// The tool may have left something that can't be removed. That only wastes space, so the run goes
// on.
fn Tool.remove_copies(self, id: Id) {
  for side in ["left", "right"] {
    as_cleanup(() => io.remove_tree("{@out}/jobs/{id}/{side}", durable: false)) catch e {
      Log.line("job {id}: couldn't remove {e}")
    }
  }
}

fn Tool.call(self, id: Id, job: Job) -> exec.ExitStatus {
  folder: Path = "{@out}/jobs/{id}"
  cap = memory_cap(job.memory)
  options = exec.Start {
    output: :file("{folder}/log.txt", :append),
    error: :same_as_output,
    // Nothing that the tool starts outlives the job, whose memory then goes to others.
    group: :tree(grace),
    // This counts the memory that a process allocates, and not the addresses that it reserves.
    limits: [exec.ResourceLimit { resource: :heap, soft: cap, hard: cap }],
  }

  program = @program.setting()
  command: Command = match job.work {
    :build(_) => "{program} build {exec.any_argument(folder)} {job.memory}"
    :join(_) => "{program} join {exec.any_argument(folder)} {job.memory}"
  }

  stop = exec.StopOptions { grace }
  exec.run(command, options, timeout: @time_limit, stop: stop).status catch e {
    match e.result.status {
      :not_runnable | :failed(_) | :canceled => fail e
      // Something that it started had to be killed, and may not have finished writing the model.
      :exited(0) => :killed(9)
      else => e.result.status
    }
  }
}

// The system won't start the tool with a higher limit than this program has itself.
fn memory_cap(allowance: Size) -> Int {
  :ok(_, own) = Process.resource_limit(:heap) else return allowance
  min(allowance, own)
}

data Unusable {}

// Returns none unless the model says which known photographs it placed, and can be copied.
fn read_model(out: io.Folder, site: Survey, id: Id) -> (Set<Photo>, List<File>)? {
  if_usable(() => {
    files = list_files(out, model_folder(id))
    (read_names(out, site, id), files)
  })
}

// What an earlier model's placed.txt lists now, or none if that isn't a list of known photographs.
pub fn read_placed(out: io.Folder, site: Survey, id: Id) -> Set<Photo>? {
  if_usable(() => read_names(out, site, id))
}

// The size that one of an earlier model's files has now, or none if no plain file has that name.
pub fn file_size(out: io.Folder, id: Id, name: Str) -> Int? {
  if_usable(() => {
    stat = out.stat("{model_folder(id)}/{name}") else fail Unusable {}
    if stat.kind is not :file { fail Unusable {} }
    stat.size
  })
}

// Fails only for trouble that isn't the model's fault.
fn if_usable<T>(read: fn() -> T fails Unusable | io.Error) -> T? {
  read() catch Unusable(_) | io.Error {
    reason: :missing | :link | :is_folder | :not_folder | :not_file | :too_large | :denied,
    ..,
  } {
    return none
  }
}

fn read_names(out: io.Folder, site: Survey, id: Id) -> Set<Photo> {
  var placed = Set<Photo>()
  file = out.open("{model_folder(id)}/placed.txt")
  file.each_line(site.longest_name_size + line_padding, line => {
    name = line.utf8() else fail Unusable {}
    if not name.is_blank() { placed.add(site.find(name) else fail Unusable {}) }
  })

  placed
}

// Fails unless the model is made of folders, and of plain files that can be read. A link could lead
// into a join's copies, which are removed, or let a later join change this piece.
fn list_files(out: io.Folder, model: Str) -> List<File> {
  var files = List<File>()
  for entry in out.walk(model, _ => true) {
    match entry.stat.kind {
      :file => {
        _ = out.open("{model}/{entry.name}")
        files.push(File { name: entry.name, size: entry.stat.size })
      }
      :folder => {}
      else => fail Unusable {}
    }
  }

  files
}
