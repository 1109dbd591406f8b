// What -o saves, and what it refuses to.
import server/scenarios { CommandResult, read_file, run_command, write_file }
import ./command { good, tug, with_tool }

// A name that ends in .night

test "-o doesn't replace another script, or one that a pipe has cut short" with scenarios {
  with_tool(() => {
    write_file("first.night", tug)
    write_file("second.night", good)
    stderr =
      "blanket: -o won't write 'first.night', since a name that ends in .night is a script's\n"
    refused = CommandResult { exit_code: 2, stderr }
    expect run_command("-o first.night second.night") == refused
    expect run_command("-o first.night", input: tug.trim_suffix("Bob: roll 50\n")) == refused
    expect read_file("first.night") == tug
    expect run_command("first.night --diary") == run_command("--diary", input: tug)
  })
}

table Stem | text: Str {
  bare     | ""
  plain    | "Draft"
  dotted   | "./dawn.svg"
  accented | "Zoë at sea"
}

table Asking | arguments: Str {
  piped      | ""
  named      | "good --finest"
  diary      | "good --diary --at 11pm"
  mistaken   | "bad --diary"
  missing    | "nowhere"
}

test "a name that ends in .night is never written, whatever else is asked" (
  stem: Stem,
  capitals: [Bool; 5],
  exists: Bool,
) with scenarios {
  asking = each(Asking.all)
  var name = "{stem.text}."
  for at, is_capital in capitals {
    name.push(if is_capital { "NIGHT"[at] } else { "night"[at] })
  }

  with_tool(() => {
    if exists { write_file(name.trim_prefix("./"), tug) }
    before = read_file(name.trim_prefix("./"))
    refused = run_command("{asking.arguments} -o '{name}'", input: good)
    expect refused.exit_code == 2 and refused.stdout == "" and refused.stderr.contains(name)
    expect read_file(name.trim_prefix("./")) == before
  })
}

test "a script's name is refused before a wrong time is" with scenarios {
  stderr = "blanket: -o won't write 'dawn.night', since a name that ends in .night is a script's\n"
  with_tool(() => {
    expect run_command("--at noon -o dawn.night", input: tug)
      == CommandResult { exit_code: 2, stderr }
  })
}

test "a file by any other name is replaced" with scenarios {
  with_tool(() => {
    for name in ["first.night.svg", "goodnight", "first.nights"] {
      write_file(name, "an older poster\n")
      expect run_command("-o {name}", input: good) == CommandResult {}
      expect read_file(name) == run_command("good").stdout
    }
  })
}

// The script that's being read, under any name

test "a script that's named isn't replaced by its poster" with scenarios {
  with_tool(() => {
    expect run_command("good -o good").exit_code == 2
    expect read_file("good") == good
  })
}

test "a script on standard input isn't replaced by its poster" with scenarios {
  with_tool(() => {
    expect run_command("-o good", input: good).exit_code == 2
    expect read_file("good") == good
  })
}

test "an exact copy of the script isn't replaced by its poster" with scenarios {
  with_tool(() => {
    for name in ["draft.txt", "copy.txt"] { write_file(name, tug) }
    stderr = "blanket: the poster would be pasted over its own script\n"
    expect run_command("draft.txt -o copy.txt") == CommandResult { exit_code: 2, stderr }
    expect read_file("copy.txt") == tug
  })
}

test "a diary is saved as a poster is, and never over its script" with scenarios {
  with_tool(() => {
    expect run_command("good --diary -o old") == CommandResult {}
    expect read_file("old") == run_command("good --diary").stdout

    stderr = "blanket: the diary would be pasted over its own script\n"
    expect run_command("good --diary -o good") == CommandResult { exit_code: 2, stderr }
    expect run_command("--diary -o good", input: good) == CommandResult { exit_code: 2, stderr }
    expect read_file("good") == good
  })
}

// Wrong options and missing files

test "a wrong option or a missing script leaves every file as it was" with scenarios {
  arguments = each("good --encore", "good --at noon", "nowhere")
  with_tool(() => {
    for name in ["old", "new"] { expect run_command("-o {name} {arguments}").exit_code == 2 }
    expect read_file("old") == "old" and read_file("new") is none
  })
}
