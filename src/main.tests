import server/scenarios { CommandResult, read_file, run_command }

const good = "sleepers Ann and Bob\nblanket 20\nBob: tuck 9\nAnn: coil left 20\n"
const bad = "sleepers Ann and Bob\nblanket 20\nCat: roll 3\n"

fn with_tool(scene: fn()) {
  scenarios.run(
    main,
    autostart: false,
    files: [("good", good), ("bad", bad), ("old", "old")],
    scene,
  )
}

test "a script gives the same poster, however it comes and goes" with scenarios {
  with_tool(() => {
    printed = run_command("good")
    expect printed.exit_code == 0 and printed.stdout.starts_with("<svg")
    expect run_command("", input: good) == printed
    expect run_command("good -o new") == CommandResult {}
    expect read_file("new") == printed.stdout
  })
}

test "a mistake is announced, and leaves the old poster up" with scenarios {
  stderr = """
    LADIES AND GENTLEMEN, PRAY SILENCE.
    It is my grave duty to announce a misfortune on line 3.

        3 | Cat: roll 3

    'Cat' is not in this bed. It holds Ann and Bob.
    There will be no dawn. Kindly leave by the foot of the bed.

    """
  with_tool(() => {
    expect run_command("bad -o old") == CommandResult { exit_code: 1, stderr }
    expect read_file("old") == "old"
  })
}

test "a wrong option exits with 2, and prints no poster" with scenarios {
  with_tool(() => {
    refused = run_command("good --encore")
    expect refused.exit_code == 2 and refused.stdout == "" and refused.stderr.contains("--encore")
  })
}

test "trouble with a file exits with 2, and harms no script" with scenarios {
  with_tool(() => {
    expect run_command("x")
      == CommandResult { exit_code: 2, stderr: "blanket: \"x\": no such file or folder\n" }
    expect run_command("good -o good").exit_code == 2
    expect read_file("good") == good
  })
}

test "a script on standard input isn't replaced by its poster" with scenarios {
  with_tool(() => {
    expect run_command("-o good", input: good).exit_code == 2
    expect read_file("good") == good
  })
}

test "--at shows an earlier time, and at six changes nothing" with scenarios {
  with_tool(() => {
    early = run_command("good --at '10:09 PM'")
    expect early.exit_code == 0 and early.stdout.contains("At 10.09 p.m.: Ann, 0 ft. Bob, 9 ft.")
    expect run_command("good --at 6am") == run_command("good")
  })
}

test "a wrong time exits with 2 and is quoted, whatever the script" with scenarios {
  with_tool(() => {
    for time in ["6.01am", "9.59 pm", "-1am", "", "half past one"] {
      stderr = "blanket: --at takes a time from 10pm to 6am, such as 1.40am, and not '{time}'\n"
      for rest in ["good", "bad", "good -o old"] {
        expect run_command("--at '{time}' {rest}") == CommandResult { exit_code: 2, stderr }
      }
    }

    expect read_file("old") == "old"
  })
}
