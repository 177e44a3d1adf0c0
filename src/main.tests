// These tests run the real main on a simulated machine.
import server/scenarios { CommandResult, run_command, write_file }

const example: Str = embed "../examples/beth-shalom.room"

// Runs a test's commands on a machine that has the example in the file `room`.
fn with_tool(scene: fn()) {
  scenarios.run(main, autostart: false, files: [("room", example)], scene)
}

test "check draws the room, and lists what's fixed" with scenarios {
  with_tool(() => {
    result = run_command("check room")
    expect result.exit_code == 0
    expect result.stdout.starts_with("The room is closed, with 6 walls and a ceiling at 6.0 m.")
    expect result.stdout.contains("\n##             D              #\n")
    expect result.stdout.contains("Marked as fixed: the desk, row A-left, row A-right,")

    write_file(
      "room",
      example.replace("closed fixed", "closed").replace("5   open", "5 open fixed"),
    )
    expect run_command("check room").stdout.ends_with("row D-right, curtain drapes.\n")
  })
}

test "a room with a gap is refused" with scenarios {
  with_tool(() => {
    write_file("room", example.replace("to 12 16", "to 12 15.9"))
    stderr =
      "sanctuary: the room has a gap: wall \"windows\" ends at 12 15.9, and no other wall does\n"
    for command in ["check", "listen", "pace", "compare"] {
      expect run_command("{command} room") == CommandResult { exit_code: 1, stderr }
    }
  })
}

test "a gap of just a millimetre is refused" with scenarios {
  with_tool(() => {
    room = """
      floor carpet
      ceiling plaster at 4
      wall a plaster from 0 0 to 8 0
      wall b plaster from 8 0 to 8 11.999
      wall c plaster from 8 12 to 0 12
      wall d plaster from 0 12 to 0 0
      desk at 4 1.5 facing 4 12 mouth 1.5 fixed
      row A pew from 2 4 to 6 4 seats 5 fixed
      row B pew from 2 10.5 to 6 10.5 seats 5 fixed
      """
    write_file("room", room)
    stderr = "sanctuary: the room has a gap: wall \"b\" ends at 8 11.999, and no other wall does\n"
    expect run_command("check room") == CommandResult { exit_code: 1, stderr }
  })
}

test "a mistake is reported with its line" with scenarios {
  with_tool(() => {
    write_file("room", "\nfloor")
    expect run_command("check room")
      == CommandResult { exit_code: 1, stderr: "sanctuary: line 2: expected: floor MATERIAL\n" }
  })
}

test "a missing file or a wrong command exits with 2" with scenarios {
  with_tool(() => {
    expect run_command("check x")
      == CommandResult { exit_code: 2, stderr: "sanctuary: \"x\": no such file or folder\n" }
    expect run_command("sing").exit_code == 2
  })
}

test "the materials are listed" with scenarios {
  with_tool(() => {
    expect run_command("materials").stdout
      .contains("\nvelvet             65%  a heavy, pleated curtain\n")
  })
}

test "listen reports each row with and without the congregation" with scenarios {
  with_tool(() => {
    write_file("room", example.replace("ceiling plaster", "ceiling acoustic_tile"))
    result = run_command("listen room --rays 40 --seed 7")
    expect result.exit_code == 0
    expect result.stdout.starts_with("Followed 40 rays from seed 7.")
    expect result.stdout.count("\nchairs-right  empty ") == 3
    expect result.stdout.count(" 50 guests ") == 30
  })
}

test "the options reach the rays" with scenarios {
  with_tool(() => {
    settings = Settings { rays: 30, seed: 12, limit_micros: 3_000_000 }
    printed = run_command("listen room --rays 30 --seed 12 --limit 3s").stdout
    expect printed
      == listen_report.write(room_file.parse(example) catch _ { panic("refused") }, settings)
  })
}

test "numbers out of range are refused" with scenarios {
  with_tool(() => {
    for option in ["--rays 0", "--seed=-1", "--limit 0s", "--limit 61s"] {
      expect run_command("listen room {option}").exit_code == 2
    }
  })
}

test "pace tries the usual paces, or the reader's own" with scenarios {
  with_tool(() => {
    expect run_command("pace room --rays 1").stdout.count(" ms  ") == 6
    expect run_command("pace room 200 --rays 1").stdout.contains("200      300 ms")
    expect run_command("pace room 0").exit_code == 2
  })
}

test "compare tries only the curtains that aren't fixed" with scenarios {
  with_tool(() => {
    report = run_command("compare room --rays 1").stdout
    expect report.contains("Curtain drapes closed") and report.contains("Curtain divider closed")
    expect not report.contains("Curtain parochet") and not report.contains("Desk nearer")
  })
}

test "--carry takes a whole number from 1 up, and is only for compare" with scenarios {
  with_tool(() => {
    wrong = ["0", "-1", "1.5", "four", ""].map(number => "compare room --carry {number}")
    others =
      ["check room", "listen room", "pace room", "materials"].map(start => "{start} --carry 2")
    for command in wrong + others {
      result = run_command(command)
      expect result.exit_code == 2 and result.stdout == "" and result.stderr.contains("--carry")
    }
  })
}

test "the report says how many rows may be carried, just if there's a limit" with scenarios {
  with_tool(() => {
    (option, ending) = each(
      ("", ""),
      ("--carry 1", " No choice moves more than 1 row."),
      ("--carry 4", " No choice moves more than 4 rows."),
    )

    report = run_command("compare room --rays 1 {option}").stdout
    expect report.cut_text("\n\n").0.replace("\n", " ").ends_with("all that are rated.{ending}")
  })
}

// A sanctuary, and beside it a second ring of walls with no seats in it.
const with_store = """
  floor wood
  ceiling plaster at 4
  wall a plaster from 0 0 to 8 0
  wall b plaster from 8 0 to 8 10
  wall c plaster from 8 10 to 0 10
  wall d plaster from 0 10 to 0 0
  wall e plaster from 9 0 to 14 0
  wall f plaster from 14 0 to 14 10
  wall g plaster from 14 10 to 9 10
  wall h plaster from 9 10 to 9 0
  desk at 4 1 facing 4 10 mouth 1.5 fixed
  row A pew from 2 5 to 6 5 seats 6 fixed
  """

// The booth is inside a pillar, which is inside the sanctuary.
const with_booth = """
  floor wood
  ceiling plaster at 4
  wall outer1 plaster from 0 0 to 16 0
  wall outer2 plaster from 16 0 to 16 16
  wall outer3 plaster from 16 16 to 0 16
  wall outer4 plaster from 0 16 to 0 0
  wall court1 plaster from 5 5 to 11 5
  wall court2 plaster from 11 5 to 11 11
  wall court3 plaster from 11 11 to 5 11
  wall court4 plaster from 5 11 to 5 5
  wall booth1 plaster from 6 6 to 10 6
  wall booth2 plaster from 10 6 to 10 10
  wall booth3 plaster from 10 10 to 6 10
  wall booth4 plaster from 6 10 to 6 6
  desk at 8 1 facing 8 16 mouth 1.5
  row A pew from 6 3.5 to 10 3.5 seats 6
  row booth pew from 7 8 to 9 8 seats 3
  """

test "a room with a row that's walled off is refused" with scenarios {
  with_tool(() => {
    write_file("annex", with_store + "\nrow annex pew from 10 5 to 13 5 seats 4 fixed")
    write_file("booth", with_booth)
    for name in ["annex", "booth"] {
      stderr = "sanctuary: row \"{name}\" is walled off from the desk\n"
      for command in ["check", "listen", "pace", "compare"] {
        expect run_command("{command} {name}") == CommandResult { exit_code: 1, stderr }
      }
    }
  })
}

test "a second ring of walls is accepted if it has no seats" with scenarios {
  with_tool(() => {
    write_file("room", with_store)
    stdout = """
      The room is closed, with 8 walls and a ceiling at 4.0 m. It has 6 seats in 1
      row, and a congregation of 6.

      ############################   ##################
      #                          #   #                #
      #                          #   #                #
      #                          #   #                #
      #                          #   #                #
      #                          #   #                #
      #                          #   #                #
      #                          #   #                #
      #       o o  o o o o       #   #                #
      #                          #   #                #
      #                          #   #                #
      #                          #   #                #
      #                          #   #                #
      #                          #   #                #
      #                          #   #                #
      #             D            #   #                #
      #                          #   #                #
      ############################   ##################

      # wall   ~ closed curtain   : open curtain   D desk   o guest   . empty seat

      Marked as fixed: the desk, row A.

      """
    expect run_command("check room") == CommandResult { exit_code: 0, stdout }
  })
}

test "check ends with what's in each area, in the file's order" with scenarios {
  with_tool(() => {
    areas = """
      area pews from 0 5 to 12 12
      area "the ark" from 3 18 to 9 20
      area front from 5.5 10 to 12 19
      """
    write_file("marked", "{example}\n{areas}")
    expect run_command("check marked").stdout == run_command("check room").stdout + """

      In area pews: row A-left, row A-right, row B-left, row B-right, row C-left, row
      C-right, row D-left, row D-right.
      In area the ark: nothing.
      In area front: the desk, row A-right.

      """
  })
}

test "check draws the curtains, the guests and an aisle that has to stay clear" with scenarios {
  with_tool(() => {
    room = """
      floor wood
      ceiling plaster at 5
      wall a plaster from 0 0 to 10 0
      wall b plaster from 10 0 to 10 14
      wall c plaster from 10 14 to 0 14
      wall d plaster from 0 14 to 0 0
      desk at 5 2 facing 5 14 mouth 1.6
      row left pew from 1 8 to 4 8 seats 5
      row right pew from 6 8 to 9 8 seats 5 fixed
      curtain parochet velvet on a from 4 to 6 top 3 closed fixed
      curtain drapes cotton on b from 3 to 11 top 4 open
      area aisle from 4.2 4 to 5.8 14 clear
      congregation 4 front
      """
    write_file("room", room)
    stdout = """
      The room is closed, with 4 walls and a ceiling at 5.0 m. It has 10 seats in 2
      rows, and a congregation of 4.

      ###################################
      #             xxxxxxx             #
      #             xxxxxxx             #
      #             xxxxxxx             #
      #             xxxxxxx             #
      #             xxxxxxx             :
      #             xxxxxxx             :
      #             xxxxxxx             :
      #             xxxxxxx             :
      #             xxxxxxx             :
      #   .  . . o oxxxxxxx o o . . .   :
      #             xxxxxxx             :
      #             xxxxxxx             :
      #             xxxxxxx             :
      #             xxxxxxx             :
      #             xxxxxxx             :
      #             xxxxxxx             :
      #             xxxxxxx             :
      #                                 :
      #                                 :
      #                                 #
      #                D                #
      #                                 #
      #                                 #
      ##############~~~~~~~~#############

      # wall   ~ closed curtain   : open curtain   D desk   o guest   . empty seat   x keep clear

      Marked as fixed: row right, curtain parochet.

      In area aisle: nothing.

      """
    expect run_command("check room") == CommandResult { exit_code: 0, stdout }
  })
}

const with_aisles = """
  floor wood
  ceiling plaster at 5
  wall a plaster from 0 0 to 10 0
  wall b glass from 10 0 to 10 18
  wall c plaster from 10 18 to 0 18
  wall d plaster from 0 18 to 0 0
  desk at 5 2 facing 5 18 mouth 1.9 fixed
  row A-left pew from 1 10 to 4.2 10 seats 5
  row A-right pew from 5.8 10 to 9 10 seats 5
  row B-left pew from 1 12 to 4.2 12 seats 5
  row B-right pew from 5.8 12 to 9 12 seats 5
  area bimah from 3 0 to 7 3.8
  area aisle from 4.2 3.8 to 5.8 18 clear
  area exit from 10 4 to 5.8 6.05 clear
  """

test "a room with a row in the way of an exit is refused" with scenarios {
  with_tool(() => {
    write_file("room", with_aisles.replace("10 4 to 5.8 6.05", "10 9 to 5.8 11"))
    stderr = "sanctuary: row \"A-right\" is in area \"exit\", which has to stay clear\n"
    for command in ["check", "listen", "pace", "compare"] {
      expect run_command("{command} room") == CommandResult { exit_code: 1, stderr }
    }
  })
}

const with_sections = """
  floor wood
  ceiling plaster at 5
  wall a plaster from 0 0 to 10 0
  wall b glass from 10 0 to 10 20
  wall c plaster from 10 20 to 0 20
  wall d plaster from 0 20 to 0 0
  desk at 5 2 facing 5 20 mouth 1.9 fixed
  row M1 pew from 2 7 to 8 7 seats 10
  row M2 pew from 2 8.5 to 8 8.5 seats 10
  row M3 pew from 2 10 to 8 10 seats 10
  row W1 pew from 2 15 to 8 15 seats 10
  row W2 pew from 2 16.5 to 8 16.5 seats 10
  row W3 pew from 2 18 to 8 18 seats 10
  curtain drapes velvet on b from 1 to 19 top 4 open
  area women from 0 11 to 10 20 guests 14
  area bimah from 3 0 to 7 3.5
  congregation 30 spread
  """

test "check seats each area's guests in it, and nobody in a row that's roped off" with scenarios {
  with_tool(() => {
    roped = with_sections
      .replace("area bimah", "area roped-off from 1 6 to 9 8 guests 0\narea bimah")
      .replace("30 spread", "30 front\narea porch from 4 19 to 6 22")
    write_file("room", roped)
    stdout = """
      The room is closed, with 4 walls and a ceiling at 5.0 m. It has 60 seats in 6
      rows, and a congregation of 30.

      #########################
      #                       :
      #     ... .. .. ...     :
      #                       :
      #     ... oo oo ...     :
      #                       :
      #     ooo oo oo ooo     :
      #                       :
      #                       :
      #                       :
      #                       :
      #                       :
      #     ..o oo oo o..     :
      #                       :
      #     ooo oo oo ooo     :
      #                       :
      #     ... .. .. ...     :
      #                       :
      #                       :
      #                       :
      #                       :
      #                       :
      #           D           :
      #                       :
      #########################

      # wall   ~ closed curtain   : open curtain   D desk   o guest   . empty seat

      Marked as fixed: the desk.

      In area women: row W1, row W2, row W3.
      In area roped-off: row M1.
      In area bimah: the desk.
      In area porch: nothing.

      """
    expect run_command("check room") == CommandResult { exit_code: 0, stdout }
  })
}

test "a row astride an area, or too many guests for the other rows, is refused" with scenarios {
  with_tool(() => {
    write_file("astride", with_sections.replace("to 7 3.5", "to 7 7.5"))
    write_file("crowded", with_sections.replace("30 spread", "45 spread"))
    for command in ["check", "listen", "pace", "compare"] {
      expect run_command("{command} astride") == CommandResult {
        exit_code: 1,
        stderr: "sanctuary: row \"M1\" is partly in area \"bimah\"\n",
      }

      expect run_command("{command} crowded") == CommandResult {
        exit_code: 1,
        stderr: "sanctuary: the areas' guests don't fit the congregation\n",
      }
    }
  })
}
