import random
import server/scenarios { CommandResult, read_file, run_command, start_command, wait, write_file }
import ./policy { Policy }
import ./pretend { Bench, BenchState, Harm, Mess, Quirk, job_paths }
import ./rehearsal { Folder, fit_badly, results, usual }
import ./report
import ./scenes {
  excavate, is_whole, placed_jobs, refusal, remove_tree, resuming, size_options, usual_args,
  with_trench,
}
import ./sites { RoughSite }
import ./survey { Photo, Survey }

with Bench = BenchState {}

const with_clean = "--memory 1000 --retries 0 --clean"

// The jobs that have anything at all in the place of a model.
fn jobs_with_models() -> List<Int> {
  var jobs = List<Int>()
  scenarios.main_host().edit_disk(disk => {
    for id in 1..30 {
      if disk.files.any((path, _) => "{path}/".contains("out/jobs/{id}/model/")) { jobs.push(id) }
    }
  })

  jobs
}

test "--clean removes a join's pieces as soon as it succeeds, and keeps their lists"
    with scenarios {
  with_trench(28, () => {
    process = start_command("{usual_args} {with_clean} --jobs 1")
    wait(210s)
    expect jobs_with_models() == [3] and process.stderr().contains("job 4: building")
    expect process.wait_for_exit(1h) == 0
    expect jobs_with_models() == [5] and is_whole("5")
    for id in 1..=4 {
      expect process.stderr().count("job {id}: removed its model\n") == 1
    }

    for name in ["1/photos.txt", "1/log.txt", "3/bridge.txt", "3/log.txt"] {
      expect read_file("out/jobs/{name}") is not none
    }
  })
}

test "--clean keeps the pieces of a join that failed" with scenarios {
  Bench.set_quirk(each(Quirk.wrecks_joins, Quirk.hangs_in_joins))
  with_trench(20, () => {
    expect excavate("{with_clean} --timeout 5m").stdout.contains("in 2 models")
    expect is_whole("1") and is_whole("2")
  })
}

test "a model that can't be removed is logged, and what's left of it is never used" with scenarios {
  Bench.set_quirk(:spoils(Mess { job: 1, path: "/model", harm: :read_only }))
  with_trench(20, () => {
    result = excavate(with_clean)
    expect result.exit_code == 0 and result.stdout.ends_with("20  jobs/3/model\n")
    expect result.stderr.contains("job 1: couldn't remove its model: ")
    expect not result.stderr.contains("job 1: removed")
    expect result.stderr.contains("job 2: removed its model")

    expect read_file("out/jobs/1/model/placed.txt") is not none and not is_whole("1")
    scenarios.remove_file("out/jobs/3/model/placed.txt")
    resumed = excavate(resuming)
    expect resumed.stderr.contains("job 1: set aside, as --clean has removed its model")
    expect resumed.stdout.ends_with("20  jobs/6/model\n")

    // Its removal had begun, so it isn't kept as job 3's is.
    log = excavate("{resuming} --clean").stderr
    expect log.contains("job 1: couldn't remove its model: ") and not log.contains("job 1: kept")
    expect log.contains("job 3: kept its set-aside model")
  })
}

test "a finished run removes what failed jobs left, even if it has no model" with scenarios {
  Bench.set_quirk(:says_nothing)
  with_trench(3, () => {
    result = excavate(with_clean)
    expect result.exit_code == 1 and result.stderr.contains("job 1: removed its model")
    expect jobs_with_models().is_empty()
  })
}

test "--resume --clean shrinks a folder, and logs only the models that were there" with scenarios {
  with_trench(20, () => {
    summary = excavate().stdout
    expect excavate(resuming).exit_code == 0 and jobs_with_models() == [1, 2, 3]
    expect excavate(with_clean) == refusal("out: the folder isn't empty")
    expect excavate("{resuming} --clean") == CommandResult {
      stdout: summary,
      stderr: "job 1: removed its model\njob 2: removed its model\n",
    }

    expect jobs_with_models() == [3] and is_whole("3")
    expect excavate("{resuming} --clean") == CommandResult { stdout: summary }
  })
}

test "--clean keeps a set-aside model, and logs it for as long as it's there" with scenarios {
  with_trench(20, () => {
    summary = excavate().stdout

    // This one is inside a sound model, so the log doesn't say why it's set aside.
    scenarios.remove_file("out/jobs/1/model/placed.txt")
    kept = "job 1: kept its set-aside model\n"
    expect excavate("{resuming} --clean").stderr == "{kept}job 2: removed its model\n"
    expect excavate("{resuming} --clean") == CommandResult { stdout: summary, stderr: kept }
    expect jobs_with_models() == [1, 3]

    remove_tree("out/jobs/1/model")
    expect excavate("{resuming} --clean") == CommandResult { stdout: summary }
  })
}

test "a run that's stopped only removes the pieces that it joined" with scenarios {
  with_trench(28, () => {
    process = start_command("{usual_args} {with_clean} --jobs 1")
    wait(210s)
    write_file("out/jobs/4/model/half", "")
    process.signal(:int)
    expect process.wait_for_exit(1m) == 130 and jobs_with_models() == [3, 4]
    expect excavate("{resuming} --clean").exit_code == 0 and jobs_with_models() == [6]
  })
}

test "a removed job's number isn't used again, even if it never ended" with scenarios {
  with_trench(3, () => {
    expect excavate().exit_code == 0
    write_file("out/jobs/2/model/half", "")
    expect excavate("{resuming} --clean").stderr == "job 2: removed its model\n"
    remove_tree("out/jobs")
    expect excavate(resuming).stdout.ends_with("3  jobs/3/model\n")
  })
}

test "whatever a job does to its own folder, --clean changes no result" with scenarios {
  set_time_limit(120s)
  path = job_paths[each(0..job_paths.size)]
  Bench.set_quirk(:spoils(Mess { job: each(1, 3), path, harm: each(Harm.all) }))
  with_trench(20, () => {
    plain = run_command("photos overlaps --tool modeler --out plain {size_options} --memory 1000")
    cleaned = excavate("--memory 1000 --clean")
    expect cleaned.exit_code == plain.exit_code and cleaned.stdout == plain.stdout
    expect read_file("out/photographs.csv") == read_file("plain/photographs.csv")
  })
}

fn reported_jobs(summary: Str) -> List<Text> {
  summary.lines().filter_map(line => copy try (try line.cut_text("jobs/").1).strip_suffix("/model"))
}

test "however a cleaning run is stopped, only whole models are reported" with scenarios {
  set_time_limit(120s)
  is_resumed = each(false, true)
  with_trench(20, () => {
    if is_resumed { expect excavate().exit_code == 0 }
    stopped = simulate(() => excavate("{resuming} --clean"))
    expect reported_jobs(stopped.stdout).all(job => is_whole(job))
    resumed = excavate(resuming)
    expect resumed.exit_code == 0 and not resumed.stderr.contains("set aside")
    expect placed_jobs(stopped.stderr + resumed.stderr).size <= if is_resumed { 0 } else { 3 }
    [job] = reported_jobs(resumed.stdout) else panic("there's one model")
    expect is_whole(job)

    // The next run goes back to the pieces, of which the stop may have left any part.
    scenarios.remove_file("out/jobs/{job}/model/placed.txt")
    apart = excavate("{resuming} --join-memory 50 --clean")
    pieces = reported_jobs(apart.stdout)
    expect pieces.size == 2 and pieces.all(piece => is_whole(piece))

    // A power cut can undo a removal that was killed before its sync, but the next run does it
    // again.
    scenarios.power_loss()
    expect excavate("{resuming} --join-memory 50 --clean").stdout == apart.stdout
    expect Set.of(jobs_with_models().map(id => "{id}")) == Set.of(pieces + [job])
    expect pieces.all(piece => is_whole(piece))
  })
}

test "--clean changes no job and no result, however often the run is stopped and resumed" (
  rough: RoughSite,
  seed: u64,
) {
  site = rough.survey()
  var plain = Folder {}, cleaned = Folder {}, chance = random.new(seed)
  policy = Policy {
    ..usual,
    retries: u8(chance.below(4)),
    max_group_size: 4 + chance.below(9),
    join_memory_per_photo: 1 + 60 * chance.below(3),
  }

  for stop_after in [chance.below(9), chance.below(9), 9999, 9999, 9999] {
    var one = copy chance, other = copy chance
    expected =
      plain.resume(site, policy, seed, (_, _, given) => fit_badly(edit one, given), stop_after)
    plan = cleaned.resume(
      site,
      policy,
      seed,
      (_, _, given) => fit_badly(edit other, given),
      stop_after,
      true,
    )
    expect results(site, plan) == results(site, expected) and cleaned.highest == plain.highest
    if plan.is_finished {
      expect Set.of(cleaned.lists.keys()) == report.write(site, plan).models
    }

    chance = one
  }
}

fn listed(site: Survey, names: [Text]) -> Set<Photo> {
  Set.of(names.map(name => site.find(name) else panic("no photograph has been dropped")))
}

test "putting wrong stages back restores every model that they set aside" (
  rough: RoughSite,
  seed: u64,
) {
  site = rough.survey()
  var folder = Folder {}, chance = random.new(seed)
  cleans = chance.below(2) == 0
  _ = folder.resume(
    site,
    usual,
    seed,
    (_, _, given) => fit_badly(edit chance, given),
    cleans: cleans,
  )

  share = 1 + chance.below(20)
  stage_names: [Text] = ["III", ""]
  stages = site.stages.map(stage => {
    if chance.below(share) == 0 { copy stage_names[chance.below(2)] } else { copy stage }
  })

  slipped = sites.survey_of(stages, rough.overlaps())
  spoiled = folder.lists.filter((_, names) => {
    found = Set.of(listed(site, names).map(photo => stages[photo]))
    found.size > 1 or found.has("")
  })

  _ = folder.resume(slipped, usual, seed, (_, _, given) => :placed(given), cleans: true)
  restored = folder.resume(site, usual, seed, (_, _, given) => :placed(given), stop_after: 0)
  for id, names in spoiled {
    expect folder.lists.get(id) == names
    expect restored.ledger.pieces.any((_, piece) => piece.photos.has_all(listed(site, names)))
  }
}
