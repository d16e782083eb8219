// Plain runs of the real main. Its resumes are in resuming.tests, and --clean is in cleaning.tests.
import tasks
import unix
import server/scenarios { read_file, run_command, start_command, wait, write_file }
import ./pretend { Bench, BenchState, Harm, Mess, Quirk, job_paths }
import ./scenes { excavate, refusal, usual_args, with_trench }

with Bench = BenchState {}

test "a trench becomes one model, and the copies for joins are removed" with scenarios {
  with_trench(20, () => {
    result = excavate()
    expect result.exit_code == 0 and read_file("out/report.txt") == result.stdout
    expect result.stdout == """
      Placed 20 of 20 photographs in 1 model.

      Model  Stage  Photographs  Folder
          1  I               20  jobs/3/model

      """
    expect read_file("out/photographs.csv") is some(rows) and rows.count(",placed,1,,3\n") == 20
    expect read_file("out/jobs/3/model/mesh/points") == "points"
    expect read_file("out/jobs/3/left/placed.txt") is none
  })
}

test "each job is recorded, with its photographs by name and its model's files" with scenarios {
  Bench.set_quirk(:says("p0\np2\n"))
  with_trench(3, () => {
    expect excavate("--memory 1000 --retries 0").exit_code == 0
    photos = `"group":["p0","p1","p2"],"placed":["p0","p2"]`
    files = `"files":[{"name":"mesh/points","size":6},{"name":"placed.txt","size":6}]`
    expect read_file("out/record.jsonl") is some(entries)
      and entries.lines()[1] == `{"build":{"id":1,` + "{photos},{files}" + `}}`
  })
}

test "jobs run side by side, as far as memory and --jobs allow" with scenarios {
  (options, peak) =
    each(("--memory 389", 260), ("--memory 390", 390), ("--memory 999 --jobs 2", 260))
  with_trench(28, () => {
    expect excavate(options).exit_code == 0
    expect Bench.peak() == peak
    expect Exec.start_settings.any(start => start.limits.any(limit => limit.hard == 130))
  })
}

// The system refuses to start a program with a higher limit than its parent has.
test "a job's memory limit is never above the run's own" with scenarios {
  own = each(20, 100, 130, 131)
  for _ in 0..3 { Process.resource_limit.answer_next(:ok(own, own)) }
  with_trench(20, () => {
    expect excavate().exit_code == 0
    limits = Exec.start_settings.flat_map(start => start.limits.map(limit => limit.hard))
    expect limits == [min(130, own), min(130, own), min(34, own)]
  })
}

test "a join that wrecks its input or hangs leaves both pieces intact" with scenarios {
  Bench.set_quirk(each(Quirk.wrecks_joins, Quirk.hangs_in_joins))
  with_trench(20, () => {
    expect excavate("--memory 1000 --timeout 5m").exit_code == 0
    for id in 1..=2 {
      expect read_file("out/jobs/{id}/model/mesh/points") == "points"
      expect read_file("out/jobs/{id}/model/placed.txt") == read_file("out/jobs/{id}/photos.txt")
    }
  })
}

test "a model is unusable if it doesn't list known photographs" with scenarios {
  Bench.set_quirk(
    each(
      Quirk.says_nothing,
      Quirk.says("p0\np1\nstranger\n"),
      Quirk.says(""),
      Quirk.says("\u{feff}\r\n \n"),
    )
  )
  with_trench(3, () => {
    expect excavate().stderr.contains("job 1: the tool's model was unusable")
  })
}

// Jobs 1 and 2 are builds, and job 3 is their join.
test "one job's mess doesn't stop the run" with scenarios {
  Bench.set_quirk(
    :spoils(
      each(
        Mess { job: 1, path: "", harm: :made_a_file },
        Mess { job: 1, path: "/model/mesh/points", harm: :unreadable },
        Mess { job: 3, path: "/left", harm: :read_only },
      )
    )
  )
  with_trench(20, () => {
    result = excavate()
    expect result.exit_code == 0
    expect result.stdout.starts_with("Placed 20 of 20 photographs in 1 model.")
  })
}

test "whatever a job does to its own folder, the run finishes" with scenarios {
  path = job_paths[each(0..job_paths.size)]
  Bench.set_quirk(:spoils(Mess { job: each(1, 3), path, harm: each(Harm.all) }))
  with_trench(20, () => {
    result = excavate()
    expect result.exit_code == 0 and result.stdout.starts_with("Placed 20 of 20 photographs")
  })
}

test "a model that the report names outlasts a power cut" with scenarios {
  Bench.set_quirk(:moves_into_place(job_paths[each(0..job_paths.size)]))
  (size, model) = each((3, "jobs/1/model"), (20, "jobs/3/model"))
  with_trench(Size(size), () => {
    expect excavate().exit_code == 0
    names = read_file("out/{model}/placed.txt") else panic("the model was made")
    loss = each(0..5)
    scenarios.main_host().edit_disk(disk => disk.restart(loss))
    expect read_file("out/report.txt") is some(summary) and summary.contains(model)
    expect read_file("out/{model}/placed.txt") == names
    expect read_file("out/{model}/mesh/points") == "points"
  })
}

test "files from a spreadsheet are read, with names of any length" with scenarios {
  long = "北壁/".repeat(200)
  with_trench(0, () => {
    write_file(
      "photos",
      "\u{feff}stage,photo,note\r\n第1面,\"a,1.jpg\",\"5\"\" nail,\r\nrusty\"\r\n第1面,{long},\r\n第1面,b.jpg,\r\n",
    )
    write_file(
      "overlaps",
      "\u{feff}first,second,matches\r\n\"a,1.jpg\",{long},120\r\nb.jpg,{long},80\r\n",
    )
    expect excavate().stdout.starts_with("Placed 3 of 3 photographs in 1 model.")
    expect read_file("out/jobs/1/photos.txt") == "a,1.jpg\n{long}\nb.jpg\n"
  })
}

test "a mistake in the input is reported with its file and line" with scenarios {
  with_trench(2, () => {
    write_file("overlaps", "first,second,matches\np0,p1,9\np1,p2,9\n")
    expect excavate() == refusal("overlaps: line 3: p2 isn't in the list of photographs")
    write_file("photos", "photo,stage\np0,I\np0,II\n")
    expect excavate() == refusal("photos: line 3: p0 is listed twice")
    scenarios.remove_file("overlaps")
    expect excavate() == refusal("overlaps: no such file or folder")
  })
}

test "a run that can't work is refused before it begins" with scenarios {
  with_trench(2, () => {
    expect excavate("--memory 49")
      == refusal("--memory has to allow a group of 4, twice --min-shared")
    expect excavate("--memory 9") == excavate("--memory 49")
    expect run_command("photos overlaps --tool modeler --out out --memory 8G --group-size 7")
      == refusal("--group-size has to allow a group of 8, twice --min-shared")
    expect excavate("--memory lots").exit_code == 2
    Exec.only_scripts = true
    expect excavate() == refusal("can't run modeler: no such file or folder")
  })
}

test "two runs never share a folder" with scenarios {
  with_trench(3, () => {
    expect tasks.map_index(2, _ => excavate().exit_code).sorted() == [0, 2]
    expect excavate() == refusal("out: the folder isn't empty")
  })
}

test "Ctrl-C stops the tools, and reports what has been achieved" with scenarios {
  with_trench(40, () => {
    process = start_command("{usual_args} --memory 1000 --jobs 2")
    wait(90s)
    expect read_file("out/jobs/4/left/placed.txt") is not none
    process.signal(:int)
    expect process.wait_for_exit(1m) == 130 and Exec.signals.has(:term)
    expect read_file("out/jobs/4/left/placed.txt") is none
    expect read_file("out/report.txt") == process.stdout()
    expect process.stdout() == """
      The run was stopped before it finished.

      Placed 20 of 40 photographs in 2 models.

      Model  Stage  Photographs  Folder
          1  I               12  jobs/1/model
          2  I               12  jobs/2/model

      Weak link  Shared  Near  Why they aren't joined
      1 and 2         4  p7    the run stopped before their join

      Left out  Reason
            20  the run stopped before it was built

      """
  })
}

test "whatever fails, a report lists every photograph and names only whole models" with scenarios {
  with_trench(20, () => {
    result = simulate(() => excavate("--memory 1000 --retries 0"))
    rows = read_file("out/photographs.csv") else {
      expect result.exit_code != 0
      return
    }

    expect rows.lines().size == 21
    for row in rows.lines()[1..] {
      [name, _, status, _, reason, job] = row.split(',').list() else panic("a row has six cells")
      if status == "placed" {
        expect read_file("out/jobs/{job}/model/placed.txt") is some(names)
          and names.lines().has(name)
        expect read_file("out/jobs/{job}/model/mesh/points") == "points"
      } else {
        expect status == "left out" and reason != ""
      }
    }
  })
}
