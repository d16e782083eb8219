// Resumes of the real main. What a resume remembers and builds is in history.tests.
import crc
import tasks
import unix
import server/scenarios { CommandResult, read_file, start_command, wait, write_file }
import ./pretend { Bench, BenchState }
import ./scenes {
  excavate, is_whole, placed_jobs, refusal, remove_tree, resuming, usual_args, with_trench,
}

with Bench = BenchState {}

test "however a run is stopped, no logged model is lost or made again" with scenarios {
  set_time_limit(120s)
  with_trench(20, () => {
    stopped = simulate(() => excavate("--memory 1000 --retries 0"))
    resumed = excavate(resuming)
    expect resumed.exit_code == 0 and not resumed.stderr.contains("set aside")
    expect resumed.stdout.starts_with("Placed 20 of 20 photographs in 1 model.")

    // It takes two builds and a join.
    expect placed_jobs(stopped.stderr + resumed.stderr).size <= 3
    scenarios.power_loss()
    expect excavate(resuming) == CommandResult { stdout: resumed.stdout }
  })
}

test "however a resume is stopped, it can be resumed in turn" with scenarios {
  set_time_limit(120s)
  with_trench(20, () => {
    expect excavate("--memory 1000 --join-memory 50").stdout.contains("in 2 models")
    stopped = simulate(() => excavate(resuming))
    resumed = excavate(resuming)
    expect resumed.stdout.starts_with("Placed 20 of 20 photographs in 1 model.")
    expect not resumed.stderr.contains("building")
    expect placed_jobs(stopped.stderr + resumed.stderr).size <= 1
  })
}

test "a job that was running is forgotten, even if it left a whole model" with scenarios {
  with_trench(3, () => {
    process = start_command("{usual_args} --memory 1000")
    wait(30s)
    process.signal(each(unix.SignalKind.kill, unix.SignalKind.int))
    _ = process.wait_for_exit(1m)
    write_file("out/jobs/1/model/placed.txt", "p0\np1\np2\n")
    expect excavate(resuming).stdout.ends_with("3  jobs/2/model\n")
  })
}

test "a job's number isn't used again, even if its folder is gone" with scenarios {
  with_trench(3, () => {
    expect excavate().exit_code == 0
    remove_tree("out/jobs")
    resumed = excavate(resuming)
    expect resumed.stderr.starts_with("job 1: set aside, as its placed.txt is missing")
    expect resumed.stdout.ends_with("3  jobs/2/model\n")
  })
}

// What may happen to one of a model's files between two runs.
type Loss = gone | emptied | cut_short | grown | now_a_folder | folder_gone

fn lose(model: Str, file: Str, loss: Loss) {
  path = "{model}/{file}"
  whole = read_file(path) else panic("the model has this file")
  scenarios.remove_file(path)
  match loss {
    :gone => {}
    :emptied => write_file(path, "")
    :cut_short => write_file(path, whole[..whole.size - 1])
    :grown => write_file(path, "{whole}\n")
    :now_a_folder => write_file("{path}/inside", whole)
    :folder_gone => remove_tree(path.cut_last('/').0)
  }
}

const model_files: List<Text> = ["placed.txt", "mesh/points"]

// Jobs 1 and 2 are builds, which are only joined in job 3 if there's the memory.
test "whatever a model's files lose, it's never joined or reported" with scenarios {
  (job, options) = each((1, "--join-memory 50"), (2, "--join-memory 50"), (3, ""))
  (file, loss) = (model_files[each(0..model_files.size)], each(Loss.all))
  with_trench(20, () => {
    expect excavate("--memory 1000 {options}").exit_code == 0
    lose("out/jobs/{job}/model", file, loss)
    resumed = excavate("{resuming} {each("", "--clean")}")
    expect resumed.stderr.lines().any(line => {
      line.starts_with("job {job}: set aside, as ") and line.contains(file)
    })

    // Just that job is done again, and the pieces are then joined.
    expect placed_jobs(resumed.stderr) == if job == 3 { ["4:"] } else { ["3:", "4:"] }
    expect resumed.stdout.ends_with("20  jobs/4/model\n") and is_whole("4")
  })
}

test "the models of an older version's folder are judged by their lists alone" with scenarios {
  entries = `{"build":{"id":1,"group":["p0","p1","p2"],"placed":["p0","p1","p2"]}}` + "\n"
  with_trench(3, () => {
    write_file("out/record.jsonl", entries)
    write_file(
      "out/record.seal",
      `{"size":` + "{entries.size}" + `,"checksum":` + "{crc.crc32(0, entries)}" + `}`,
    )
    write_file("out/jobs/1/model/placed.txt", "p2\r\np1\r\np0")
    resumed = excavate("{resuming} --clean")
    expect resumed.stdout.ends_with("3  jobs/1/model\n") and resumed.stderr == ""
  })
}

test "added files and changed dates set no model aside" with scenarios {
  with_trench(20, () => {
    summary = excavate().stdout
    wait(1h)
    for file in model_files {
      write_file(
        "out/jobs/3/model/{file}",
        read_file("out/jobs/3/model/{file}") else panic("it's there"),
      )
      write_file("out/jobs/3/model/{file}.bak", "added")
    }

    expect excavate(resuming) == CommandResult { stdout: summary }
  })
}

test "a folder that can't be resumed is refused, and left untouched" with scenarios {
  with_trench(3, () => {
    write_file("out/report.txt", "from an older version")
    expect excavate(resuming)
      == refusal("out: the folder isn't empty, and has no record of a run to resume")
    scenarios.remove_file("out/report.txt")
    expect excavate(resuming).exit_code == 0
    expect excavate() == refusal("out: the folder isn't empty")

    write_file("out/record.jsonl", "")
    expect excavate(resuming) == refusal("out: the record of its run is damaged")
    expect read_file("out/record.jsonl") == ""
  })
}

test "two resumes never share a folder" with scenarios {
  with_trench(20, () => {
    expect excavate("--memory 1000 --join-memory 50").exit_code == 0
    expect tasks.map_index(2, _ => excavate(resuming).exit_code).sorted() == [0, 2]
  })
}
