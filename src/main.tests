// Plain runs of the real main. Its resumes are in resuming.tests, and --clean is in cleaning.tests.
import crc
import tasks
import unix
import server/scenarios { CommandResult, read_file, run_command, start_command, wait, write_file }
import ./pretend { Bench, BenchState, Harm, Mess, Quirk, job_paths }
import ./scenes {
  excavate, is_whole, placed_jobs, refusal, remove_tree, resuming, size_options, usual_args,
  with_trench,
}

with Bench = BenchState {}

test "a trench becomes one model, and the copies for joins are removed" with scenarios {
  with_trench(20, () => {
    result = excavate()
    expect result.exit_code == 0 and read_file("out/report.txt") == result.stdout
    expect result.stdout == """
      Placed 20 of 20 photographs in 1 model.

      Model  Stage  Photographs  Folder
          1  I               20  jobs/3/model

      """
    expect read_file("out/photographs.csv") is some(rows) and rows.count(",placed,1,,3\n") == 20
    expect read_file("out/jobs/3/model/mesh/points") == "points"
    expect read_file("out/jobs/3/left/placed.txt") is none
  })
}

test "each job is recorded, with its photographs by name and its model's files" with scenarios {
  Bench.set_quirk(:says("p0\np2\n"))
  with_trench(3, () => {
    expect excavate("--memory 1000 --retries 0").exit_code == 0
    photos = `"group":["p0","p1","p2"],"placed":["p0","p2"]`
    files = `"files":[{"name":"mesh/points","size":6},{"name":"placed.txt","size":6}]`
    expect read_file("out/record.jsonl") is some(entries)
      and entries.lines()[1] == `{"build":{"id":1,` + "{photos},{files}" + `}}`
  })
}

test "jobs run side by side, as far as memory and --jobs allow" with scenarios {
  (options, peak) =
    each(("--memory 389", 260), ("--memory 390", 390), ("--memory 999 --jobs 2", 260))
  with_trench(28, () => {
    expect excavate(options).exit_code == 0
    expect Bench.peak() == peak
    expect Exec.start_settings.any(start => start.limits.any(limit => limit.hard == 130))
  })
}

// The system refuses to start a program with a higher limit than its parent has.
test "a job's memory limit is never above the run's own" with scenarios {
  own = each(20, 100, 130, 131)
  for _ in 0..3 { Process.resource_limit.answer_next(:ok(own, own)) }
  with_trench(20, () => {
    expect excavate().exit_code == 0
    limits = Exec.start_settings.flat_map(start => start.limits.map(limit => limit.hard))
    expect limits == [min(130, own), min(130, own), min(34, own)]
  })
}

test "a join that wrecks its input or hangs leaves both pieces intact" with scenarios {
  Bench.set_quirk(each(Quirk.wrecks_joins, Quirk.hangs_in_joins))
  with_trench(20, () => {
    expect excavate("--memory 1000 --timeout 5m").exit_code == 0
    for id in 1..=2 {
      expect read_file("out/jobs/{id}/model/mesh/points") == "points"
      expect read_file("out/jobs/{id}/model/placed.txt") == read_file("out/jobs/{id}/photos.txt")
    }
  })
}

test "a model is unusable if it doesn't list known photographs" with scenarios {
  Bench.set_quirk(
    each(
      Quirk.says_nothing,
      Quirk.says("p0\np1\nstranger\n"),
      Quirk.says(""),
      Quirk.says("\u{feff}\r\n \n"),
    )
  )
  with_trench(3, () => {
    expect excavate().stderr.contains("job 1: the tool's model was unusable")
  })
}

// Jobs 1 and 2 are builds, and job 3 is their join.
test "one job's mess doesn't stop the run" with scenarios {
  Bench.set_quirk(
    :spoils(
      each(
        Mess { job: 1, path: "", harm: :made_a_file },
        Mess { job: 1, path: "/model/mesh/points", harm: :unreadable },
        Mess { job: 3, path: "/left", harm: :read_only },
      )
    )
  )
  with_trench(20, () => {
    result = excavate()
    expect result.exit_code == 0
    expect result.stdout.starts_with("Placed 20 of 20 photographs in 1 model.")
  })
}

test "whatever a job does to its own folder, the run finishes" with scenarios {
  path = job_paths[each(0..job_paths.size)]
  Bench.set_quirk(:spoils(Mess { job: each(1, 3), path, harm: each(Harm.all) }))
  with_trench(20, () => {
    result = excavate()
    expect result.exit_code == 0 and result.stdout.starts_with("Placed 20 of 20 photographs")
  })
}

test "a model that the report names outlasts a power cut" with scenarios {
  Bench.set_quirk(:moves_into_place(job_paths[each(0..job_paths.size)]))
  (size, model) = each((3, "jobs/1/model"), (20, "jobs/3/model"))
  with_trench(Size(size), () => {
    expect excavate().exit_code == 0
    names = read_file("out/{model}/placed.txt") else panic("the model was made")
    loss = each(0..5)
    scenarios.main_host().edit_disk(disk => disk.restart(loss))
    expect read_file("out/report.txt") is some(summary) and summary.contains(model)
    expect read_file("out/{model}/placed.txt") == names
    expect read_file("out/{model}/mesh/points") == "points"
  })
}

test "files from a spreadsheet are read, with names of any length" with scenarios {
  long = "北壁/".repeat(200)
  with_trench(0, () => {
    write_file(
      "photos",
      "\u{feff}stage,photo,note\r\n第1面,\"a,1.jpg\",\"5\"\" nail,\r\nrusty\"\r\n第1面,{long},\r\n第1面,b.jpg,\r\n",
    )
    write_file(
      "overlaps",
      "\u{feff}first,second,matches\r\n\"a,1.jpg\",{long},120\r\nb.jpg,{long},80\r\n",
    )
    expect excavate().stdout.starts_with("Placed 3 of 3 photographs in 1 model.")
    expect read_file("out/jobs/1/photos.txt") == "a,1.jpg\n{long}\nb.jpg\n"
  })
}

test "a mistake in the input is reported with its file and line" with scenarios {
  with_trench(2, () => {
    write_file("overlaps", "first,second,matches\np0,p1,9\np1,p2,9\n")
    expect excavate() == refusal("overlaps: line 3: p2 isn't in the list of photographs")
    write_file("photos", "photo,stage\np0,I\np0,II\n")
    expect excavate() == refusal("photos: line 3: p0 is listed twice")
    scenarios.remove_file("overlaps")
    expect excavate() == refusal("overlaps: no such file or folder")
  })
}

test "a run that can't work is refused before it begins" with scenarios {
  with_trench(2, () => {
    expect excavate("--memory 49")
      == refusal("--memory has to allow a group of 4, twice --min-shared")
    expect excavate("--memory 9") == excavate("--memory 49")
    expect run_command("photos overlaps --tool modeler --out out --memory 8G --group-size 7")
      == refusal("--group-size has to allow a group of 8, twice --min-shared")
    expect excavate("--memory lots").exit_code == 2
    Exec.only_scripts = true
    expect excavate() == refusal("can't run modeler: no such file or folder")
  })
}

test "two runs never share a folder" with scenarios {
  with_trench(3, () => {
    expect tasks.map_index(2, _ => excavate().exit_code).sorted() == [0, 2]
    expect excavate() == refusal("out: the folder isn't empty")
  })
}

test "Ctrl-C stops the tools, and reports what has been achieved" with scenarios {
  with_trench(40, () => {
    process = start_command("{usual_args} --memory 1000 --jobs 2")
    wait(90s)
    expect read_file("out/jobs/4/left/placed.txt") is not none
    process.signal(:int)
    expect process.wait_for_exit(1m) == 130 and Exec.signals.has(:term)
    expect read_file("out/jobs/4/left/placed.txt") is none
    expect read_file("out/report.txt") == process.stdout()
    expect process.stdout() == """
      The run was stopped before it finished.

      Placed 20 of 40 photographs in 2 models.

      Model  Stage  Photographs  Folder
          1  I               12  jobs/1/model
          2  I               12  jobs/2/model

      Weak link  Shared  Near  Why they aren't joined
      1 and 2         4  p7    the run stopped before their join

      Left out  Reason
            20  the run stopped before it was built

      """
  })
}

test "whatever fails, a report lists every photograph and names only whole models" with scenarios {
  with_trench(20, () => {
    result = simulate(() => excavate("--memory 1000 --retries 0"))
    rows = read_file("out/photographs.csv") else {
      expect result.exit_code != 0
      return
    }

    expect rows.lines().size == 21
    for row in rows.lines()[1..] {
      [name, _, status, _, reason, job] = row.split(',').list() else panic("a row has six cells")
      if status == "placed" {
        expect read_file("out/jobs/{job}/model/placed.txt") is some(names)
          and names.lines().has(name)
        expect read_file("out/jobs/{job}/model/mesh/points") == "points"
      } else {
        expect status == "left out" and reason != ""
      }
    }
  })
}

test "however a run is stopped, no logged model is lost or made again" with scenarios {
  set_time_limit(120s)
  with_trench(20, () => {
    stopped = simulate(() => excavate("--memory 1000 --retries 0"))
    resumed = excavate(resuming)
    expect resumed.exit_code == 0 and not resumed.stderr.contains("set aside")
    expect resumed.stdout.starts_with("Placed 20 of 20 photographs in 1 model.")

    // It takes two builds and a join.
    expect placed_jobs(stopped.stderr + resumed.stderr).size <= 3
    scenarios.power_loss()
    expect excavate(resuming) == CommandResult { stdout: resumed.stdout }
  })
}

test "however a resume is stopped, it can be resumed in turn" with scenarios {
  set_time_limit(120s)
  with_trench(20, () => {
    expect excavate("--memory 1000 --join-memory 50").stdout.contains("in 2 models")
    stopped = simulate(() => excavate(resuming))
    resumed = excavate(resuming)
    expect resumed.stdout.starts_with("Placed 20 of 20 photographs in 1 model.")
    expect not resumed.stderr.contains("building")
    expect placed_jobs(stopped.stderr + resumed.stderr).size <= 1
  })
}

test "a job that was running is forgotten, even if it left a whole model" with scenarios {
  with_trench(3, () => {
    process = start_command("{usual_args} --memory 1000")
    wait(30s)
    process.signal(each(unix.SignalKind.kill, unix.SignalKind.int))
    _ = process.wait_for_exit(1m)
    write_file("out/jobs/1/model/placed.txt", "p0\np1\np2\n")
    expect excavate(resuming).stdout.ends_with("3  jobs/2/model\n")
  })
}

test "a job's number isn't used again, even if its folder is gone" with scenarios {
  with_trench(3, () => {
    expect excavate().exit_code == 0
    remove_tree("out/jobs")
    resumed = excavate(resuming)
    expect resumed.stderr.starts_with("job 1: set aside, as its placed.txt is missing")
    expect resumed.stdout.ends_with("3  jobs/2/model\n")
  })
}

// What may happen to one of a model's files between two runs.
type Loss = gone | emptied | cut_short | grown | now_a_folder | folder_gone

fn lose(model: Str, file: Str, loss: Loss) {
  path = "{model}/{file}"
  whole = read_file(path) else panic("the model has this file")
  scenarios.remove_file(path)
  match loss {
    :gone => {}
    :emptied => write_file(path, "")
    :cut_short => write_file(path, whole[..whole.size - 1])
    :grown => write_file(path, "{whole}\n")
    :now_a_folder => write_file("{path}/inside", whole)
    :folder_gone => remove_tree(path.cut_last('/').0)
  }
}

const model_files: List<Text> = ["placed.txt", "mesh/points"]

// Jobs 1 and 2 are builds, which are only joined in job 3 if there's the memory.
test "whatever a model's files lose, it's never joined or reported" with scenarios {
  (job, options) = each((1, "--join-memory 50"), (2, "--join-memory 50"), (3, ""))
  (file, loss) = (model_files[each(0..model_files.size)], each(Loss.all))
  with_trench(20, () => {
    expect excavate("--memory 1000 {options}").exit_code == 0
    lose("out/jobs/{job}/model", file, loss)
    resumed = excavate("{resuming} {each("", "--clean")}")
    expect resumed.stderr.lines().any(line => {
      line.starts_with("job {job}: set aside, as ") and line.contains(file)
    })

    // Just that job is done again, and the pieces are then joined.
    expect placed_jobs(resumed.stderr) == if job == 3 { ["4:"] } else { ["3:", "4:"] }
    expect resumed.stdout.ends_with("20  jobs/4/model\n") and is_whole("4")
  })
}

test "the models of an older version's folder are judged by their lists alone" with scenarios {
  entries = `{"build":{"id":1,"group":["p0","p1","p2"],"placed":["p0","p1","p2"]}}` + "\n"
  with_trench(3, () => {
    write_file("out/record.jsonl", entries)
    write_file(
      "out/record.seal",
      `{"size":` + "{entries.size}" + `,"checksum":` + "{crc.crc32(0, entries)}" + `}`,
    )
    write_file("out/jobs/1/model/placed.txt", "p2\r\np1\r\np0")
    resumed = excavate("{resuming} --clean")
    expect resumed.stdout.ends_with("3  jobs/1/model\n") and resumed.stderr == ""
  })
}

test "added files and changed dates set no model aside" with scenarios {
  with_trench(20, () => {
    summary = excavate().stdout
    wait(1h)
    for file in model_files {
      write_file(
        "out/jobs/3/model/{file}",
        read_file("out/jobs/3/model/{file}") else panic("it's there"),
      )
      write_file("out/jobs/3/model/{file}.bak", "added")
    }

    expect excavate(resuming) == CommandResult { stdout: summary }
  })
}

test "a folder that can't be resumed is refused, and left untouched" with scenarios {
  with_trench(3, () => {
    write_file("out/report.txt", "from an older version")
    expect excavate(resuming)
      == refusal("out: the folder isn't empty, and has no record of a run to resume")
    scenarios.remove_file("out/report.txt")
    expect excavate(resuming).exit_code == 0
    expect excavate() == refusal("out: the folder isn't empty")

    write_file("out/record.jsonl", "")
    expect excavate(resuming) == refusal("out: the record of its run is damaged")
    expect read_file("out/record.jsonl") == ""
  })
}

test "two resumes never share a folder" with scenarios {
  with_trench(20, () => {
    expect excavate("--memory 1000 --join-memory 50").exit_code == 0
    expect tasks.map_index(2, _ => excavate(resuming).exit_code).sorted() == [0, 2]
  })
}

const with_clean = "--memory 1000 --retries 0 --clean"

// The jobs that have anything at all in the place of a model.
fn jobs_with_models() -> List<Int> {
  var jobs = List<Int>()
  scenarios.main_host().edit_disk(disk => {
    for id in 1..30 {
      if disk.files.any((path, _) => "{path}/".contains("out/jobs/{id}/model/")) { jobs.push(id) }
    }
  })

  jobs
}

test "--clean removes a join's pieces as soon as it succeeds, and keeps their lists"
    with scenarios {
  with_trench(28, () => {
    process = start_command("{usual_args} {with_clean} --jobs 1")
    wait(210s)
    expect jobs_with_models() == [3] and process.stderr().contains("job 4: building")
    expect process.wait_for_exit(1h) == 0
    expect jobs_with_models() == [5] and is_whole("5")
    for id in 1..=4 {
      expect process.stderr().count("job {id}: removed its model\n") == 1
    }

    for name in ["1/photos.txt", "1/log.txt", "3/bridge.txt", "3/log.txt"] {
      expect read_file("out/jobs/{name}") is not none
    }
  })
}

test "--clean keeps the pieces of a join that failed" with scenarios {
  Bench.set_quirk(each(Quirk.wrecks_joins, Quirk.hangs_in_joins))
  with_trench(20, () => {
    expect excavate("{with_clean} --timeout 5m").stdout.contains("in 2 models")
    expect is_whole("1") and is_whole("2")
  })
}

test "a model that can't be removed is logged, and what's left of it is never used" with scenarios {
  Bench.set_quirk(:spoils(Mess { job: 1, path: "/model", harm: :read_only }))
  with_trench(20, () => {
    result = excavate(with_clean)
    expect result.exit_code == 0 and result.stdout.ends_with("20  jobs/3/model\n")
    expect result.stderr.contains("job 1: couldn't remove its model: ")
    expect not result.stderr.contains("job 1: removed")
    expect result.stderr.contains("job 2: removed its model")

    expect read_file("out/jobs/1/model/placed.txt") is not none and not is_whole("1")
    scenarios.remove_file("out/jobs/3/model/placed.txt")
    resumed = excavate(resuming)
    expect resumed.stderr.contains("job 1: set aside, as --clean has removed its model")
    expect resumed.stdout.ends_with("20  jobs/6/model\n")

    // Its removal had begun, so it isn't kept as job 3's is.
    log = excavate("{resuming} --clean").stderr
    expect log.contains("job 1: couldn't remove its model: ") and not log.contains("job 1: kept")
    expect log.contains("job 3: kept its set-aside model")
  })
}

test "a finished run removes what failed jobs left, even if it has no model" with scenarios {
  Bench.set_quirk(:says_nothing)
  with_trench(3, () => {
    result = excavate(with_clean)
    expect result.exit_code == 1 and result.stderr.contains("job 1: removed its model")
    expect jobs_with_models().is_empty()
  })
}

test "--resume --clean shrinks a folder, and logs only the models that were there" with scenarios {
  with_trench(20, () => {
    summary = excavate().stdout
    expect excavate(resuming).exit_code == 0 and jobs_with_models() == [1, 2, 3]
    expect excavate(with_clean) == refusal("out: the folder isn't empty")
    expect excavate("{resuming} --clean") == CommandResult {
      stdout: summary,
      stderr: "job 1: removed its model\njob 2: removed its model\n",
    }

    expect jobs_with_models() == [3] and is_whole("3")
    expect excavate("{resuming} --clean") == CommandResult { stdout: summary }
  })
}

test "--clean keeps a set-aside model, and logs it for as long as it's there" with scenarios {
  with_trench(20, () => {
    summary = excavate().stdout

    // This one is inside a sound model, so the log doesn't say why it's set aside.
    scenarios.remove_file("out/jobs/1/model/placed.txt")
    kept = "job 1: kept its set-aside model\n"
    expect excavate("{resuming} --clean").stderr == "{kept}job 2: removed its model\n"
    expect excavate("{resuming} --clean") == CommandResult { stdout: summary, stderr: kept }
    expect jobs_with_models() == [1, 3]

    remove_tree("out/jobs/1/model")
    expect excavate("{resuming} --clean") == CommandResult { stdout: summary }
  })
}

test "a run that's stopped only removes the pieces that it joined" with scenarios {
  with_trench(28, () => {
    process = start_command("{usual_args} {with_clean} --jobs 1")
    wait(210s)
    write_file("out/jobs/4/model/half", "")
    process.signal(:int)
    expect process.wait_for_exit(1m) == 130 and jobs_with_models() == [3, 4]
    expect excavate("{resuming} --clean").exit_code == 0 and jobs_with_models() == [6]
  })
}

test "a removed job's number isn't used again, even if it never ended" with scenarios {
  with_trench(3, () => {
    expect excavate().exit_code == 0
    write_file("out/jobs/2/model/half", "")
    expect excavate("{resuming} --clean").stderr == "job 2: removed its model\n"
    remove_tree("out/jobs")
    expect excavate(resuming).stdout.ends_with("3  jobs/3/model\n")
  })
}

test "whatever a job does to its own folder, --clean changes no result" with scenarios {
  set_time_limit(120s)
  path = job_paths[each(0..job_paths.size)]
  Bench.set_quirk(:spoils(Mess { job: each(1, 3), path, harm: each(Harm.all) }))
  with_trench(20, () => {
    plain = run_command("photos overlaps --tool modeler --out plain {size_options} --memory 1000")
    cleaned = excavate("--memory 1000 --clean")
    expect cleaned.exit_code == plain.exit_code and cleaned.stdout == plain.stdout
    expect read_file("out/photographs.csv") == read_file("plain/photographs.csv")
  })
}

fn reported_jobs(summary: Str) -> List<Text> {
  summary.lines().filter_map(line => copy try (try line.cut_text("jobs/").1).strip_suffix("/model"))
}

test "however a cleaning run is stopped, only whole models are reported" with scenarios {
  set_time_limit(120s)
  is_resumed = each(false, true)
  with_trench(20, () => {
    if is_resumed { expect excavate().exit_code == 0 }
    stopped = simulate(() => excavate("{resuming} --clean"))
    expect reported_jobs(stopped.stdout).all(job => is_whole(job))
    resumed = excavate(resuming)
    expect resumed.exit_code == 0 and not resumed.stderr.contains("set aside")
    expect placed_jobs(stopped.stderr + resumed.stderr).size <= if is_resumed { 0 } else { 3 }
    [job] = reported_jobs(resumed.stdout) else panic("there's one model")
    expect is_whole(job)

    // The next run goes back to the pieces, of which the stop may have left any part.
    scenarios.remove_file("out/jobs/{job}/model/placed.txt")
    apart = excavate("{resuming} --join-memory 50 --clean")
    pieces = reported_jobs(apart.stdout)
    expect pieces.size == 2 and pieces.all(piece => is_whole(piece))

    // A power cut can undo a removal that was killed before its sync, but the next run does it
    // again.
    scenarios.power_loss()
    expect excavate("{resuming} --join-memory 50 --clean").stdout == apart.stdout
    expect Set.of(jobs_with_models().map(id => "{id}")) == Set.of(pieces + [job])
    expect pieces.all(piece => is_whole(piece))
  })
}
