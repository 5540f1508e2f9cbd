// These tests run the real main, and the real Python, on a simulated disk.
import server/scenarios { CommandResult, run_command }

fn with_script(source: Str, scene: fn()) {
  scenarios.run(main, autostart: false, files: [("in.py", source)], scene)
}

fn refusal(exit_code: u8, message: Str) -> CommandResult {
  CommandResult { exit_code, stderr: "smallest: {message}\n" }
}

test "a failing script's error is named" with scenarios {
  with_script("x = 0\n1 / x\n", () => {
    expect run_command("in.py") == CommandResult { stdout: "ZeroDivisionError at line 2\n" }
  })
}

test "a script that is missing or doesn't fail is refused" with scenarios {
  with_script("x = 1\n", () => {
    expect run_command("in.py") == refusal(1, "the script ends without an error")
    expect run_command("other.py") == refusal(2, `"other.py": no such file or folder`)
  })
}

test "a script that doesn't fail within its limits is refused" with scenarios {
  with_script("x = bytearray(200 << 20)\n1 / 0\n", () => {
    expect run_command("in.py --steps 1")
      == refusal(1, "the script takes more than 1 steps (see --steps)")
    expect run_command("in.py --megabytes 150")
      == refusal(1, "the script needs more than 150 MB (see --megabytes)")
  })
}
