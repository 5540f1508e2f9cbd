// These tests run the real main, and the real Python, on a simulated disk.
import server/scenarios { CommandResult, read_file, run_command, write_file }

fn with_script(source: Str, scene: fn()) {
  scenarios.run(main, autostart: false, files: [("in.py", source)], scene)
}

fn refusal(exit_code: u8, message: Str) -> CommandResult {
  CommandResult { exit_code, stderr: "smallest: {message}\n" }
}

test "the smallest script is written, and the original is left alone" with scenarios {
  source = "x = 1\n1 / 0\n"
  with_script(source, () => {
    expect run_command("in.py out")
      == CommandResult { stdout: "ZeroDivisionError from line 2: size 6 to 3 in 1 cut\n" }
    expect read_file("out/smallest.py") == "1 / 0\n"
    expect read_file("in.py") == source
  })
}

test "the record lists each cut, and counts what was tried" with scenarios {
  with_script("# My analysis\nn = 0\nprint(n)\n1 / n\n", () => {
    expect run_command("in.py out").exit_code == 0
    record = read_file("out/cuts.txt") else panic("there's no record")
    expect record.starts_with("""
      ZeroDivisionError from line 4: size 25 to 6 in 2 cuts

      The original fails at line 4 with ZeroDivisionError: division by zero
      smallest.py fails at line 2 with ZeroDivisionError: division by zero

      Sizes are in bytes, without white space. The lines below are the original's.

      cut  before  after  change
        1      25     14  dropped the comments and tidied the layout
        2      14      6  line 3: dropped `print(n)`

         tried  accepted  not smaller  no error  other error  over a limit
      comments         1            3         0            0             0
          drop         1            0         5            3             0
      """)
  })
}

test "an earlier result isn't shrunk on top of itself" with scenarios {
  name = each("smallest.py", "cuts.txt")
  with_script("", () => {
    write_file(name, "x = 1\n1 / 0\n")
    expect run_command("{name} .") == refusal(2, "the output would replace the script itself")
    expect read_file(name) == "x = 1\n1 / 0\n"
  })
}

test "a script that is missing or doesn't fail is refused" with scenarios {
  with_script("x = 1\n", () => {
    expect run_command("in.py out") == refusal(1, "the script ends without an error")
    expect run_command("other.py out") == refusal(2, `"other.py": no such file or folder`)
    expect read_file("out/smallest.py") is none
  })
}

test "a script that doesn't fail within its limits is refused" with scenarios {
  with_script("x = bytearray(200 << 20)\n1 / 0\n", () => {
    expect run_command("in.py out --steps 1")
      == refusal(1, "the script takes more than 1 step (see --steps)")
    expect run_command("in.py out --megabytes 150")
      == refusal(1, "the script needs more than 150 MB (see --megabytes)")
  })
}
