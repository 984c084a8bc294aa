// All that the operator records is saved at once, and the screen says "Not saved" until it is.
import server/scenarios { becomes_true, consistently, write_file }
import /src/main { play }
import /src/reading { Reading }
import /src/schedule { Outcome }
import ./scene {
  add_readings, after_soak, confirm_restart, depths, launch, relaunch, saved_record, screen, settle,
  sheet_rows, shows, shows_all, start_ascent, start_soaked, start_with_spares,
}

test "each kind of outcome is saved as soon as it's shown" with scenarios {
  play(() => {
    program = start_ascent()
    expect sheet_rows()[0] == "1,bottom,18,pending,,,,,,,"
    for at, (keys, row) in [
      (" ", "1,bottom,18,settled,7.000,18.000,10.0000,35.0000,200.0000,,"),
      (" y", "2,10 dbar,10,unsettled,7.000,18.000,10.0000,35.0000,200.0000,,"),
      ("sy", "3,surface,5,skipped,,,,,,,"),
    ] {
      program.type_text(keys)
      expect shows(program, "Bottle {at + 1} {row.split(',').list()[3]}")
      expect sheet_rows()[at] == row and saved_record().ascent.outcomes.size == at + 1
      scenarios.wait(1s)
    }
  })
}

test "an added stop is saved at once, and outlasts a kill" with scenarios {
  play(() => {
    first = start_with_spares(1)
    first.type_text("a65\r")
    rows = ["4 65 extra next", "2 50 50 dbar", "3 20 20 dbar", "1 spare left"]
    expect shows_all(first, rows) and sheet_rows()[3] == "4,extra,65,pending,,,,,,,"
    (record, sheet) = (saved_record(), sheet_rows())

    second = relaunch(first)
    expect shows_all(second, rows)
    settle(80, 65)
    expect shows(second, "Close bottle 4, then press Space")
    scenarios.wait(1s)
    expect saved_record() == record and sheet_rows() == sheet
  })
}

test "each move is saved at once, and outlasts a kill" with scenarios {
  play(() => {
    var program = start_with_spares(1)
    before = sheet_rows()
    for depth in [56, 45, 15] {
      program.type_text("m{depth}\r")
      rows = ["2 {depth} 50 dbar", "3 20 20 dbar", "2 spares left"]
      sheet = [before[0], "2,50 dbar,{depth},pending,,,,,,,"] + before[2..]
      scenarios.wait(50ms)
      expect sheet_rows() == sheet and shows_all(program, rows.map(row => row[..]))
      expect not screen(program).contains("Resumed")

      program = relaunch(program)
      expect shows_all(program, rows.map(row => row[..])) and sheet_rows() == sheet
    }
  })
}

test "a mark stands though the bottle can't be replaced, and outlasts a kill" with scenarios {
  play(() => {
    first = start_with_spares(2)
    before = sheet_rows()
    first.type_text("\x1b[A\x1b[Axy")
    expect shows(first, "Can't replace bottle 1: it would take bottle 2 back down from 50 dbar.")
    rows = ["1 80 80 dbar misfired", "2 spares left"]
    expect shows_all(first, rows) and shows_all(relaunch(first), rows)
    expect sheet_rows() == [before[0].trim_suffix(",") + "yes,"] + before[1..]
  })
}

test "an r is saved even if the operator quits at once, and the feed's disk has hung"
    with scenarios {
  play(() => {
    first = start_soaked()
    is_hung = each(true, false)
    if is_hung { scenarios.set_disk_fault(:stalled("feed.csv")) }
    add_readings(depths(3, 12) + depths(11, 2), is_pump_on: false)
    first.type_text("ryq")
    scenarios.wait(3s)
    if is_hung { scenarios.set_disk_fault(:ok) }
    expect first.wait_for_exit(1s) == 0

    second = launch()
    expect shows_all(second, ["2.0 dbar", "0 kept, 0 set aside"])
    add_readings(depths(3, 100))
    expect shows_all(second, after_soak) and not screen(second).contains("Not saved")
    expect shows_all(relaunch(second), after_soak)
  })
}

// A disk that is slow or failing is reported, and the save is tried again until the end.

test "each mark, added stop and move says Not saved until it's safe" with scenarios {
  play(() => {
    program = start_with_spares(1)

    // The mark is saved while the next question is still open.
    for (keys, bottle, ending) in [
      ("xy", 1, ",yes,"),
      ("y", 4, ",1"),
      ("a65\r", 5, "pending,,,,,,,"),
      ("m70\r", 4, ",70,pending,,,,,,,1"),
    ] {
      scenarios.set_disk_fault(:stalled("cast"))
      program.type_text(keys)
      scenarios.wait(50ms)
      expect consistently(3s, () => screen(program).contains("Not saved"))

      scenarios.set_disk_fault(:ok)
      expect becomes_true(2s, () => not screen(program).contains("Not saved"))
      expect sheet_rows()[bottle - 1].ends_with(ending)
    }
  })
}

test "the screen goes on if the folder's disk hangs, and the save is made once it answers"
    with scenarios {
  play(() => {
    program = start_ascent()
    scenarios.set_disk_fault(:stalled("cast"))
    program.type_text(" ")
    expect shows(program, "Not saved") and not screen(program).contains("Close bottle")

    add_readings([14, 10, 10, 10])
    expect shows(program, "Close bottle")
    scenarios.wait(1s)
    program.type_text(" ")
    expect shows(program, "10.0 ✓")
    expect consistently(20s, () => screen(program).contains("Not saved"))

    scenarios.set_disk_fault(:ok)
    expect becomes_true(2s, () => not screen(program).contains("Not saved"))
    expect sheet_rows().count(row => row.contains(",settled,")) == 2
  })
}

test "a full disk is reported, and the save is tried again" with scenarios {
  play(() => {
    program = start_ascent()
    scenarios.set_disk_fault(:full)
    program.type_text("sy")
    expect shows(program, "Not saved")

    scenarios.set_disk_fault(:ok)
    expect becomes_true(2s, () => not screen(program).contains("Not saved"))
    expect shows(program, "Bottle 1 skipped") and sheet_rows()[0] == "1,bottom,18,skipped,,,,,,,"
  })
}

test "a sheet that can't be written is reported, and doesn't hold up the record" with scenarios {
  play(() => {
    write_file("cast/bottles.csv/in-the-way", "")
    program = start_ascent()
    program.type_text(" ")
    expect shows(program, "18.0 ✓") and shows(program, "Not saved")
    expect saved_record().ascent.outcomes.size == 1
  })
}

test "an r that can't be saved is reported, and tried again until the end" with scenarios {
  play(() => {
    program = start_soaked()
    scenarios.set_disk_fault(each(scenarios.DiskFault.full, :stalled("cast")))
    confirm_restart(program)
    add_readings(depths(3, 100))
    expect consistently(3s, () => screen(program).contains("Not saved"))

    if each(true, false) {
      scenarios.set_disk_fault(:ok)
      expect becomes_true(2s, () => not screen(program).contains("Not saved"))
      expect shows_all(relaunch(program), after_soak)
    } else {
      program.type_text("q")
      expect program.wait_for_exit(40s) == 1 and program.stdout().count("bottle,") == 0
      expect program.stderr().contains("can't save that the profile was started again")
    }
  })
}

test "a stop that's moved back before the first move is saved ends up where it was" with scenarios {
  play(() => {
    program = start_with_spares(1)
    before = (saved_record(), sheet_rows())
    scenarios.set_disk_fault(each(scenarios.DiskFault.full, :stalled("cast")))
    program.type_text("m56\r")
    expect shows(program, "Not saved")
    program.type_text("m50\r")
    expect consistently(2s, () => screen(program).contains("Not saved"))

    scenarios.set_disk_fault(:ok)
    if each(true, false) {
      expect becomes_true(2s, () => not screen(program).contains("Not saved"))
      program.signal(:kill)
      expect program.wait_for_exit(1s) is not none
    } else {
      program.type_text("q")
      expect program.wait_for_exit(1s) == 0
    }

    expect (saved_record(), sheet_rows()) == before
  })
}

test "however the program is told to stop, it saves what it still owes" with scenarios {
  play(() => {
    program = start_ascent()
    scenarios.set_disk_fault(:full)
    program.type_text(" ")
    expect shows(program, "Not saved")

    scenarios.set_disk_fault(:ok)
    exit_code = each(0, 129, 130, 143)
    match exit_code {
      0 => program.type_text("q")
      129 => program.signal(:hup)
      130 => program.type_text("\x03")
      else => program.signal(:term)
    }

    expect program.wait_for_exit(1s) == exit_code and sheet_rows()[0].contains(",settled,")
  })
}

test "a record that can't be saved by the end is printed" with scenarios {
  play(() => {
    program = start_ascent()
    scenarios.set_disk_fault(:full)
    program.type_text("syq")
    expect program.wait_for_exit(2s) == 1 and program.stdout().contains("1,bottom,18,skipped")
  })
}

test "a hung disk is waited for at the end, and if it doesn't answer, the record is printed"
    with scenarios {
  play(() => {
    program = start_ascent()
    scenarios.set_disk_fault(:stalled("cast"))
    program.type_text("sysyq")
    expect program.wait_for_exit(25s) is none and program.stderr().contains("waiting up to 30s")

    if each(true, false) {
      scenarios.set_disk_fault(:ok)
      expect program.wait_for_exit(1s) == 0
      expect saved_record().ascent.outcomes == [:skipped, :skipped]
    } else {
      expect program.wait_for_exit(10s) == 1 and program.stderr().contains("isn't answering")
      expect program.stdout().contains("1,bottom,18,skipped,,,,,,,\n2,10 dbar,10,skipped")
    }
  })
}

// Nothing that was shown as saved is lost, whatever fails.

test "a crash, a power cut or a bad disk at any point loses no bottle that was shown as saved"
    with scenarios {
  play(() => {
    first = start_ascent()
    (before, drawn) = (saved_record(), first.terminal_output().size)
    simulate(() => {
      first.type_text(" ")
      scenarios.wait(1200ms)
      first.type_text(" y")
      scenarios.wait(200ms)
    })

    shown = screen(first)
    scenarios.power_loss()

    second = launch()
    expect shows(second, "Resumed")
    second.type_text("q")
    expect second.wait_for_exit(1s) == 0

    after = saved_record()
    sample = Reading { time: 7, pressure: 18, temperature: 10, salinity: 35, oxygen: 200 }
    closed = after.ascent.outcomes
    is_as_planned = closed == [Outcome.settled(sample), :unsettled(sample)][..closed.size]

    // A fault may hit a read of the feed. A bottle that's closed with no signal has no reading.
    expect is_as_planned
      or (first.terminal_output()[drawn..].contains("no signal")
        and (closed == [:unsettled(none)] or closed == [:settled(sample), :unsettled(none)]))
    expect after.profile == before.profile and after.ascent.stops == before.ascent.stops
    expect sheet_rows().count(row => row.contains("settled")) == closed.size
    if not shown.contains("Not saved") {
      expect closed.size >= shown.count("18.0 ✓") + shown.count("18.0 !") + shown.count("unknown !")
    }
  })
}

test "a crash, a power cut or a bad disk at any point loses no r that was shown as saved"
    with scenarios {
  play(() => {
    first = start_soaked()
    simulate(() => {
      first.type_text("ry")
      scenarios.wait(300ms)
    })

    shown = screen(first)
    scenarios.power_loss()
    second = launch()
    expect shows(second, "2.0 dbar")
    is_restarted = shows_all(second, ["0 kept, 0 set aside"])
    expect is_restarted or shows_all(second, ["10 kept, 10 set aside"])
    if shown.contains(" 0 kept") and not shown.contains("Not saved") { expect is_restarted }
  })
}

test "a crash, a power cut or a bad disk at any point loses no mark or stop that was shown as saved"
    with scenarios {
  play(() => {
    first = start_with_spares(1)
    before = saved_record().ascent
    simulate(() => {
      first.type_text("xyy")
      scenarios.wait(300ms)
    })

    shown = screen(first)
    scenarios.power_loss()
    expect shows(launch(), "Resumed")

    after = saved_record().ascent
    expect after.outcomes == before.outcomes
    expect after.stops.filter(stop => stop.replaces is none) == before.stops
    if not shown.contains("Not saved") {
      if shown.contains("misfired") { expect after.misfired == [1] }
      if shown.contains("1 spare left") { expect after.next()?.replaces == 1 }
    }
  })
}

test "a crash, a power cut or a bad disk at any point loses no move that was shown as saved"
    with scenarios {
  play(() => {
    first = start_ascent()
    before = saved_record().ascent
    simulate(() => {
      first.type_text("m7\r")
      scenarios.wait(100ms)
      first.type_text("m6\rm18\r")
      scenarios.wait(300ms)
    })

    shown = screen(first)
    scenarios.power_loss()
    expect shows(launch(), "Resumed")

    // The first move puts bottle 2 next, and the second puts bottle 1 next again.
    after = saved_record().ascent
    route = after.stops.map(stop => (Int(stop.bottle), Int(stop.depth)))
    routes: List<List<(Int, Int)>> = [
      [(1, 18), (2, 10), (3, 5)],
      [(2, 10), (1, 7), (3, 5)],
      [(1, 7), (2, 6), (3, 5)],
      [(1, 18), (2, 6), (3, 5)],
    ]
    expect routes.has(route) and after.outcomes == before.outcomes
    if not shown.contains("Not saved") {
      words = shown.words().list().join(" ")
      on_screen = routes.find_where(
        each => each.all(((bottle, depth)) => words.contains(" {bottle} {depth} "))
      )
      if on_screen is some(at) { expect routes[at..].has(route) }
    }
  })
}
