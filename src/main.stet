// excavate PHOTOS OVERLAPS --tool PROGRAM --out FOLDER --memory SIZE
import cli
import exec
import io
import settings
import sockets
import system
import tasks
import ./cleaning
import ./history { History }
import ./journal { Journal, Refusal }
import ./lineage { Unlisted }
import ./models
import ./planner { Planner }
import ./policy { Count, Memory, Policy }
import ./report { Report }
import ./survey { Survey }
import ./tool { Tool }
import ./workshop

// The work and the report go by the limits on the command line, and the survey that it names.
claim before workshop.work(plan, site, modeler, _, cleans) {
  any cli.read<Options>(_, _, _, _, _) returned options {
    is_as_asked(plan, site, options)
      and modeler.time_limit == (options.timeout else forever)
      and modeler.out == options.out.path()
      and cleans == options.clean
  }
}

claim before report.write(site, plan) {
  any cli.read<Options>(_, _, _, _, _) returned options { is_as_asked(plan, site, options) }
}

// The report is of the plan as the work left it.
claim before report.write(_, plan) {
  (every workshop.work(worked, _, _, _, _) returned _ { identical(worked, plan) })
    and every workshop.work(worked, _, _, _, _) failed _ { identical(worked, plan) }
}

// No job starts but in that work, and no other code runs a program.
claim never uses Tool.run except [workshop.work]
claim never uses programs except [Tool.run, exec.check_exists]

// A model is only removed by these two, which each claim that it's recorded first.
claim never uses cleaning.remove_model except [workshop.work, cleaning.sweep]

// The last step of cleaning needs --clean, and waits until a finished run has published its report.
claim before cleaning.sweep(out, plan, _, _, _) {
  plan.is_finished
    and publish returned _
    and any cli.read<Options>(_, _, _, _, _) returned options {
      options.clean and out == options.out.path()
    }
}

// Nothing else removes a tree, but for a join's copies.
claim never uses io.Folder.remove_tree except [cleaning.remove_model]
claim never uses io.remove_tree except [Tool.remove_copies]

spec fn is_as_asked(plan: Planner, site: Survey, options: Options) -> Bool {
  plan.ledger.rules.min_shared == options.min_shared
    and plan.ledger.rules.memory_limit == options.memory.bytes
    and plan.ledger.rules.max_jobs == options.jobs
    and plan.ledger.stages == site.stages
    and any read_survey(photos, overlaps) returned surveyed {
      photos == options.photos.path()
        and overlaps == options.overlaps.path()
        and identical(surveyed, site)
    }
}

// Builds models of an excavation from overlapping photographs.
data Options {
  photos: cli.File,  // a CSV file with the columns photo and stage
  overlaps: cli.File,  // a CSV file with the columns first, second and matches
  tool: cli.Setting,  // the program that builds and joins models
  out: cli.File,  // a folder for the models and the report, new or empty unless resuming
  resume: Bool,  // go on from what the folder holds
  clean: Bool,  // remove joined pieces, and at the end all models but those reported or set aside
  memory: ByteSize,  // the memory for all jobs together, such as 16G
  jobs: Count = 4,  // the most jobs to run at once
  group_size: Count = 40,  // the most photographs in one build
  min_shared: Count = 4,  // how many placed photographs two pieces must share to be joined
  retries: u8 = 3,  // the most other bridges, and other groups, to try after a failure
  base_memory: ByteSize = ByteSize { bytes: 512 << 20 },  // what every job needs
  build_memory: ByteSize = ByteSize { bytes: 64 << 20 },  // what a build needs for each photograph
  join_memory: ByteSize = ByteSize { bytes: 2 << 20 },  // what a join needs for each photograph
  timeout: Timeout?,  // the time limit for each job
}

Options is cli.Cli {
  photos as "PHOTOS"
  overlaps as "OVERLAPS"
  tool as "--tool PROGRAM"
  out as "--out FOLDER"
  memory as "--memory SIZE"
  base_memory as "--base-memory SIZE"
  build_memory as "--build-memory SIZE"
  join_memory as "--join-memory SIZE"
  timeout as "--timeout DURATION"
}

type Timeout = Duration where it > 0s, "has to be more than 0s"

data ByteSize { bytes: Memory }

ByteSize is Shown {
  fn text(self) -> Text {
    if @bytes % (1 << 20) == 0 { "{@bytes >> 20}M" } else { "{@bytes}" }
  }
}

ByteSize is FromText {
  misfit = "has to be a size, such as 512M or 16G"

  fn read(text: Str) -> ByteSize? {
    ByteSize { bytes: try Memory.of(try settings.SizeBase.binary.parse_size(text)) }
  }
}

// Something that the user has to mend before any work can begin.
data CannotStart { message: Text }

fn choose_policy(options: Options) -> Policy {
  chosen = Policy {
    memory_limit: options.memory.bytes,
    max_jobs: options.jobs,
    max_group_size: options.group_size,
    min_shared: options.min_shared,
    retries: options.retries,
    base_memory: options.base_memory.bytes,
    build_memory_per_photo: options.build_memory.bytes,
    join_memory_per_photo: options.join_memory.bytes,
  }

  if chosen.is_workable() { return chosen }
  option = if options.group_size < chosen.smallest_group_size() {
    "--group-size"
  } else {
    "--memory"
  }

  fail CannotStart {
    message: "{option} has to allow a group of {chosen.smallest_group_size()}, twice --min-shared",
  }
}

fn read_survey(photos: Path, overlaps: Path) -> Survey {
  photo_rows = read_input(photos)
  overlap_rows = read_input(overlaps)
  listed = Survey.of_photos(photo_rows) catch e { fail CannotStart { message: "{photos}: {e}" } }
  listed.with_overlaps(overlap_rows) catch e { fail CannotStart { message: "{overlaps}: {e}" } }
}

fn read_input(path: Path) -> Text {
  io.read_text(path) catch e { fail CannotStart { message: "{e.unquoted()}" } }
}

// Takes the output folder for this run alone, until the lock is dropped.
fn claim_folder(out: Path) -> io.Lock {
  {
    io.make_folders(out)
    io.lock("{out}/", 0s)
  } catch e {
    fail CannotStart { message: "{e.unquoted()}" }
  }
}

fn begin(out: Path) -> (Journal, History) {
  if not io.list_names(out).is_empty() { fail io.error(out, :not_empty) }
  (journal.begin(out), History {})
}

fn resume(out: Path, site: Survey) -> (Journal, History) {
  (record, entries) = journal.resume(out)
  folder = io.Folder.open_to_read(out)
  highest = tool.list_jobs(folder).keys().max() else 0
  judged = models.judge(
    site,
    entries,
    id => tool.read_placed(folder, site, id),
    (id, name) => tool.file_size(folder, id, name),
  )
  for id in judged.lost.keys().sorted() {
    why = judged.set_aside[id].description(site)
    Log.line("job {id}: set aside, as {system.unquoted_line(why)}")
  }

  (record, history.recall(site, entries, judged, highest))
}

fn open_record(options: Options, site: Survey) -> (Journal, History) {
  claim if succeeds { result.1.fits(site) }

  out = options.out.path()
  (if options.resume { resume(out, site) } else { begin(out) }) catch e {
    message = match e {
      io.Error(error) => "{error.unquoted()}"
      Refusal(refusal) => "{out}: {refusal.description}"
      Unlisted(photo) => "{options.photos.path()}: {photo}"
    }

    fail CannotStart { message }
  }
}

fn run(options: Options) -> u8 {
  claim workshop.work.calls.size <= 1

  // However the work ends, what it achieved is published.
  claim after workshop.work(_, _, _, _, _) returned _ { publish called }
  claim after workshop.work(_, _, _, _, _) failed _ { publish called }
  claim before publish(results, _) {
    last report.write returned written and identical(written, results)
  }

  // No model that the report lists is removed, whether before it's written or after.
  claim every cleaning.remove_model(_, id) returned _ {
    every report.write(_, _) returned written { not written.models.has(id) }
  }

  // The last step is told which models the resume has set aside.
  claim before cleaning.sweep(_, _, _, judged, _) {
    last open_record returned opened and identical(opened.1.judged, judged)
  }

  chosen = choose_policy(options)
  site = read_survey(options.photos.path(), options.overlaps.path())
  exec.check_exists("{options.tool.setting()}") catch e {
    fail CannotStart { message: "can't run {options.tool.text()}: {e}" }
  }

  out = options.out.path()
  _lock = claim_folder(out)
  var (record, past) = open_record(options, site)
  modeler = Tool { program: options.tool, out, time_limit: options.timeout else forever }
  var plan = Planner.new(site, chosen, past)
  var exit_code: u8 = 0
  workshop.work(edit plan, site, modeler, edit record, options.clean) catch e {
    // A signal also makes calls fail, which isn't worth reporting.
    if not tasks.is_canceled() { exit_code = complain(1, "{e}") }
  }

  // What has been achieved is reported, even if the work was cut short.
  results = report.write(site, plan)
  tasks.uncanceled(forever, () => publish(results, out)) catch e {
    return complain(1, e.unquoted())
  }

  if options.clean and plan.is_finished and exit_code == 0 and not tasks.is_canceled() {
    cleaning.sweep(out, plan, results.models, past.judged, edit record) catch e {
      Log.line("couldn't remove the models that aren't reported: {e}")
    }
  }

  if plan.is_finished and results.models.is_empty() {
    complain(1, "no model could be built")
  } else {
    exit_code
  }
}

fn table_path(out: Path) -> Path { "{out}/photographs.csv" }

fn publish(results: Report, out: Path) {
  claim io.save(table_path(out), _, _) called
  claim if succeeds {
    any io.save(path, contents, _) returned _ {
      path == table_path(out) and contents == results.photographs_csv.bytes
    }
  }

  // The summary is printed even if the disk is full, as nothing else says which models are best.
  {
    io.save(table_path(out), results.photographs_csv)
    io.save("{out}/report.txt", results.summary)
  } catch e {
    io.write_stdout(results.summary)
    fail e
  }

  io.write_stdout(results.summary)
}

fn complain(exit_code: u8, message: Str) -> u8 {
  io.report(exit_code, "excavate: {system.unquoted_line(message)}")
}

fn main() -> u8 {
  options = cli.read<Options>("excavate") catch e { return cli.report(e) }

  // A signal cancels the work, which then needs long enough to stop its tools and to report.
  (exit_code, received) = sockets.until_signal([:int, :term, :hup], 10 * tool.grace, () => {
    run(options) catch e { complain(2, e.message) }
  })

  if received is some(signal) { Signals.exit_with_signal(signal) }
  exit_code
}
