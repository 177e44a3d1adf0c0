// These tests run the real main on a simulated machine.
import server/scenarios { CommandResult, run_command, write_file }

const example: Str = embed "../examples/beth-shalom.room"

// Runs a test's commands on a machine that has the example in the file `room`.
fn with_tool(scene: fn()) {
  scenarios.run(main, autostart: false, files: [("room", example)], scene)
}

test "check draws the room, and lists what's fixed" with scenarios {
  with_tool(() => {
    result = run_command("check room")
    expect result.exit_code == 0
    expect result.stdout.starts_with("The room is closed, with 6 walls and a ceiling at 6.0 m.")
    expect result.stdout.contains("\n##             D              #\n")
    expect result.stdout.contains("Marked as fixed: the desk, row A-left, row A-right,")

    write_file(
      "room",
      example.replace("closed fixed", "closed").replace("5   open", "5 open fixed"),
    )
    expect run_command("check room").stdout.ends_with("row D-right, curtain drapes.\n")
  })
}

test "a room with a gap is refused" with scenarios {
  with_tool(() => {
    write_file("room", example.replace("to 12 16", "to 12 15.9"))
    stderr =
      "sanctuary: the room has a gap: wall \"windows\" ends at 12 15.9, and no other wall does\n"
    for command in ["check", "listen", "pace", "compare"] {
      expect run_command("{command} room") == CommandResult { exit_code: 1, stderr }
    }
  })
}

test "a mistake is reported with its line" with scenarios {
  with_tool(() => {
    write_file("room", "\nfloor")
    expect run_command("check room")
      == CommandResult { exit_code: 1, stderr: "sanctuary: line 2: expected: floor MATERIAL\n" }
  })
}

test "a missing file or a wrong command exits with 2" with scenarios {
  with_tool(() => {
    expect run_command("check x")
      == CommandResult { exit_code: 2, stderr: "sanctuary: \"x\": no such file or folder\n" }
    expect run_command("sing").exit_code == 2
  })
}

test "the materials are listed" with scenarios {
  with_tool(() => {
    expect run_command("materials").stdout
      .contains("\nvelvet             65%  a heavy, pleated curtain\n")
  })
}

test "listen reports each row with and without the congregation" with scenarios {
  with_tool(() => {
    write_file("room", example.replace("ceiling plaster", "ceiling acoustic_tile"))
    result = run_command("listen room --rays 40 --seed 7")
    expect result.exit_code == 0
    expect result.stdout.starts_with("Followed 40 rays from seed 7.")
    expect result.stdout.count("\nchairs-right  empty ") == 3
    expect result.stdout.count(" 50 guests ") == 30
  })
}

test "the options reach the rays" with scenarios {
  with_tool(() => {
    settings = Settings { rays: 30, seed: 12, limit_micros: 3_000_000 }
    printed = run_command("listen room --rays 30 --seed 12 --limit 3s").stdout
    expect printed
      == listen_report.write(room_file.parse(example) catch _ { panic("refused") }, settings)
  })
}

test "numbers out of range are refused" with scenarios {
  with_tool(() => {
    for option in ["--rays 0", "--seed=-1", "--limit 0s", "--limit 61s"] {
      expect run_command("listen room {option}").exit_code == 2
    }
  })
}

test "pace tries the usual paces, or the reader's own" with scenarios {
  with_tool(() => {
    expect run_command("pace room --rays 1").stdout.count(" ms  ") == 6
    expect run_command("pace room 200 --rays 1").stdout.contains("200      300 ms")
    expect run_command("pace room 0").exit_code == 2
  })
}

test "compare tries only the curtains that aren't fixed" with scenarios {
  with_tool(() => {
    report = run_command("compare room --rays 1").stdout
    expect report.contains("Curtain drapes closed") and report.contains("Curtain divider closed")
    expect not report.contains("Curtain parochet") and not report.contains("Desk nearer")
  })
}
