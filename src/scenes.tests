// Helpers for the tests that run the real main on a simulated machine, with the pretend tool.
import server/scenarios { CommandResult, read_file, run_command }
import ./main
import ./pretend { pretend_tool }
import ./sites

// Runs a scene with the files of a trench of this many photographs.
pub fn with_trench(size: Size, scene: fn()) {
  photos = sites.photos_csv(List<Text>.filled(size, "I"))
  overlaps = sites.overlaps_csv(sites.walk(size))
  scenarios.run(
    main.main,
    autostart: false,
    files: [("photos", photos), ("overlaps", overlaps)],
    other_programs: _ => pretend_tool(),
    scene,
  )
}

// A full group is 12 photographs, and needs 130 bytes.
pub const size_options =
  "--group-size 12 --min-shared 2 --base-memory 10 --build-memory 10 --join-memory 1"

pub const usual_args = "photos overlaps --tool modeler --out out {size_options}"

pub fn excavate(options: Str = "--memory 1000") -> CommandResult {
  run_command("{usual_args} {options}")
}

pub const resuming = "--memory 1000 --retries 0 --resume"

pub fn refusal(message: Str) -> CommandResult {
  CommandResult { exit_code: 2, stderr: "excavate: {message}\n" }
}

pub fn placed_jobs(log: Str) -> List<Text> {
  log.lines().filter(line => line.contains(": placed ")).map(line => copy line.words().list()[1])
}

pub fn is_whole(job: Str) -> Bool {
  read_file("out/jobs/{job}/model/placed.txt") is not none
    and read_file("out/jobs/{job}/model/mesh/points") == "points"
}

pub fn remove_tree(folder: Str) {
  scenarios.main_host().edit_disk(disk => {
    disk.files.retain((path, _) => not "{path}/".contains("{folder}/"))
    disk.folders.retain((path, _) => not "{path}/".contains("{folder}/"))
  })
}
