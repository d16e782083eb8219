// These tests run the real main on a simulated machine.
import server/scenarios { CommandResult, run_command, write_file }

test "a mistake in the input is reported with its file and line" with scenarios {
  scenarios.run(main, autostart: false, files: [("photos", "photo,stage\na,I\nb,I\n")], () => {
    expect run_command("photos overlaps")
      == CommandResult { exit_code: 2, stderr: "excavate: overlaps: no such file or folder\n" }

    write_file("overlaps", "first,second,matches\na,b,9\nb,c,9\n")
    expect run_command("photos overlaps") == CommandResult {
      exit_code: 2,
      stderr: "excavate: overlaps: line 3: c isn't in the list of photographs\n",
    }
  })
}
