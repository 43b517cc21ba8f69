// These tests run the real main on a simulated machine.
import server/scenarios { CommandResult, run_command }

fn with_files(files: [(Str, [u8])], scene: fn()) {
  scenarios.run(main, autostart: false, files: files, scene)
}

fn refusal(message: Str) -> CommandResult {
  CommandResult { exit_code: 2, stderr: "builddiff: {message}\n" }
}

test "assemble prints an executable, or says what's wrong" with scenarios {
  with_files([("good.s", "entry f\nfunction f\nret"), ("bad.s", "entry f\nret")], () => {
    expect run_command("assemble good.s").stdout.starts_with("WCB1")
    expect run_command("assemble bad.s") == refusal("bad.s: line 2: this isn't inside a function")
    expect run_command("assemble lost.s") == refusal("lost.s: no such file or folder")
    expect run_command("--help").stdout.contains("usage")
  })
}
