// These tests run the real main on a simulated machine, where waiting takes no time.
import file_details
import io
import server/scenarios {
  becomes_true, consistently, read_file, run_command, start_command, write_file,
}
import ./reading { Reading }
import ./schedule { Outcome }
import /test/scene {
  add_readings, after_soak, close_bottle, confirm_restart, depths, launch, relaunch, saved_record,
  screen, settle, sheet_rows, shows, shows_all, small_plan, start_ascent, start_holding,
  start_soaked, start_with_spares, stream, watch_command,
}

// Runs a scene, with the program installed but not yet launched.
pub fn play(scene: fn()) { scenarios.run(main, autostart: false, scene: scene) }

test "it says so if there's no terminal" with scenarios {
  play(() => {
    result = run_command("practice")
    expect result.exit_code == 1 and result.stderr.contains("can't use the terminal")
  })
}

test "a practice cast needs no feed, and can be sped up" with scenarios {
  play(() => {
    program = start_command("practice --seed 1", has_terminal: true)
    expect shows(program, "● practice ×16") and shows(program, "▼")
    program.type_text("+++")
    expect shows(program, "● practice ×64")

    program.type_text("\x03")
    expect program.wait_for_exit(1s) == 130
  })
}

test "a mistake in the plan is reported before the screen opens" with scenarios {
  play(() => {
    write_file("plan", "bottles 12\nbottom x0\n")
    result = run_command("watch plan feed.csv cast")
    expect result.exit_code == 1
    expect result.stderr
      == "sampler: can't use the plan: line 2: a count of bottles goes from 1 to 99\n"
  })
}

test "so is a bad reserve" with scenarios {
  play(() => {
    (lines, problem) = each(
      ("reserve 5", "line 2: the reserve goes from 0 to one less than the number of bottles"),
      ("reserve -1", "line 2: the reserve goes from 0 to one less than the number of bottles"),
      ("reserve 2\nreserve 2", "line 3: that was already set"),
    )
    write_file("plan", "bottles 5\n{lines}\n80\n50\n20\n10\n")
    result = run_command("watch plan feed.csv cast")
    expect result.exit_code == 1 and result.stderr == "sampler: can't use the plan: {problem}\n"
  })
}

test "a practice cast can use any plan, and prints its sheet at the end" with scenarios {
  play(() => {
    write_file("plan", "bottles 2\n7")
    program = start_command("practice --plan plan --seed 1", has_terminal: true)
    expect shows(program, "1 of 1")
    program.type_text("uysyq")
    expect program.wait_for_exit(1s) == 0
    expect program.stdout().contains("1,7 dbar,7,skipped,,,,,,,\n2,,,spare")
  })
}

test "the screen goes on if the folder's disk hangs, and the save is made once it answers"
    with scenarios {
  play(() => {
    program = start_ascent()
    scenarios.set_disk_fault(:stalled("cast"))
    program.type_text(" ")
    expect shows(program, "Not saved") and not screen(program).contains("Close bottle")

    add_readings([14, 10, 10, 10])
    expect shows(program, "Close bottle")
    scenarios.wait(1s)
    program.type_text(" ")
    expect shows(program, "10.0 ✓")
    expect consistently(20s, () => screen(program).contains("Not saved"))

    scenarios.set_disk_fault(:ok)
    expect becomes_true(2s, () => not screen(program).contains("Not saved"))
    expect sheet_rows().count(row => row.contains(",settled,")) == 2
  })
}

test "each kind of outcome is saved as soon as it's shown" with scenarios {
  play(() => {
    program = start_ascent()
    expect sheet_rows()[0] == "1,bottom,18,pending,,,,,,,"
    for at, (keys, row) in [
      (" ", "1,bottom,18,settled,7.000,18.000,10.0000,35.0000,200.0000,,"),
      (" y", "2,10 dbar,10,unsettled,7.000,18.000,10.0000,35.0000,200.0000,,"),
      ("sy", "3,surface,5,skipped,,,,,,,"),
    ] {
      program.type_text(keys)
      expect shows(program, "Bottle {at + 1} {row.split(',').list()[3]}")
      expect sheet_rows()[at] == row and saved_record().ascent.outcomes.size == at + 1
      scenarios.wait(1s)
    }
  })
}

test "a full disk is reported, and the save is tried again" with scenarios {
  play(() => {
    program = start_ascent()
    scenarios.set_disk_fault(:full)
    program.type_text("sy")
    expect shows(program, "Not saved")

    scenarios.set_disk_fault(:ok)
    expect becomes_true(2s, () => not screen(program).contains("Not saved"))
    expect shows(program, "Bottle 1 skipped") and sheet_rows()[0] == "1,bottom,18,skipped,,,,,,,"
  })
}

test "a record that can't be saved by the end is printed" with scenarios {
  play(() => {
    program = start_ascent()
    scenarios.set_disk_fault(:full)
    program.type_text("syq")
    expect program.wait_for_exit(2s) == 1 and program.stdout().contains("1,bottom,18,skipped")
  })
}

test "a hung disk is waited for at the end, and if it doesn't answer, the record is printed"
    with scenarios {
  play(() => {
    program = start_ascent()
    scenarios.set_disk_fault(:stalled("cast"))
    program.type_text("sysyq")
    expect program.wait_for_exit(25s) is none and program.stderr().contains("waiting up to 30s")

    if each(true, false) {
      scenarios.set_disk_fault(:ok)
      expect program.wait_for_exit(1s) == 0
      expect saved_record().ascent.outcomes == [:skipped, :skipped]
    } else {
      expect program.wait_for_exit(10s) == 1 and program.stderr().contains("isn't answering")
      expect program.stdout().contains("1,bottom,18,skipped,,,,,,,\n2,10 dbar,10,skipped")
    }
  })
}

test "a sheet that can't be written is reported, and doesn't hold up the record" with scenarios {
  play(() => {
    write_file("cast/bottles.csv/in-the-way", "")
    program = start_ascent()
    program.type_text(" ")
    expect shows(program, "18.0 ✓") and shows(program, "Not saved")
    expect saved_record().ascent.outcomes.size == 1
  })
}

test "however the program is told to stop, it saves what it still owes" with scenarios {
  play(() => {
    program = start_ascent()
    scenarios.set_disk_fault(:full)
    program.type_text(" ")
    expect shows(program, "Not saved")

    scenarios.set_disk_fault(:ok)
    exit_code = each(0, 129, 130, 143)
    match exit_code {
      0 => program.type_text("q")
      129 => program.signal(:hup)
      130 => program.type_text("\x03")
      else => program.signal(:term)
    }

    expect program.wait_for_exit(1s) == exit_code and sheet_rows()[0].contains(",settled,")
  })
}

test "of two copies that start together, just one gets the folder" with scenarios {
  play(() => {
    write_file("plan", small_plan)
    copies = simulate(only: [], () => {
      started = [launch(), launch()]
      expect becomes_true(
        1m,
        () => started.all(
          program => program.exit_code() is not none or screen(program).contains("DESCENT")
        ),
      )
      started
    })

    expect copies.count(program => program.stderr().contains("another sampler")) == 1
    expect copies.count(program => screen(program).contains("DESCENT")) == 1
  })
}

test "a second copy can't use the same folder" with scenarios {
  play(() => {
    _ = start_ascent()
    result = run_command(watch_command)
    expect result.exit_code == 1 and result.stderr.contains("another sampler")
  })
}

test "a crash, a power cut or a bad disk at any point loses no bottle that was shown as saved"
    with scenarios {
  play(() => {
    first = start_ascent()
    (before, drawn) = (saved_record(), first.terminal_output().size)
    simulate(() => {
      first.type_text(" ")
      scenarios.wait(1200ms)
      first.type_text(" y")
      scenarios.wait(200ms)
    })

    shown = screen(first)
    scenarios.power_loss()

    second = launch()
    expect shows(second, "Resumed")
    second.type_text("q")
    expect second.wait_for_exit(1s) == 0

    after = saved_record()
    sample = Reading { time: 7, pressure: 18, temperature: 10, salinity: 35, oxygen: 200 }
    closed = after.ascent.outcomes
    is_as_planned = closed == [Outcome.settled(sample), :unsettled(sample)][..closed.size]

    // A fault may hit a read of the feed. A bottle that's closed with no signal has no reading.
    expect is_as_planned
      or (first.terminal_output()[drawn..].contains("no signal")
        and (closed == [:unsettled(none)] or closed == [:settled(sample), :unsettled(none)]))
    expect after.profile == before.profile and after.ascent.stops == before.ascent.stops
    expect sheet_rows().count(row => row.contains("settled")) == closed.size
    if not shown.contains("Not saved") {
      expect closed.size >= shown.count("18.0 ✓") + shown.count("18.0 !") + shown.count("unknown !")
    }
  })
}

test "a feed with the name of a saved file is refused, and left as it is" with scenarios {
  play(() => {
    feed = each("out/bottles.csv", "elsewhere/cast.json")
    write_file("plan", small_plan)
    write_file(feed, "0,4,,,\n1,8,,,\n")
    program = start_command("watch plan {feed} out", has_terminal: true)
    if shows(program, "8.0 dbar") { program.type_text("uyq") }

    exit_code = program.wait_for_exit(1s)
    expect read_file(feed) == "0,4,,,\n1,8,,,\n" and exit_code == 1
  })
}

// The names are found by running a cast, so a file that's added later is covered too.
fn names_saved_under() -> List<Text> {
  program = start_soaked()
  confirm_restart(program)
  program.type_text("uyq")
  expect program.wait_for_exit(1s) == 0
  io.list_names("cast")
}

fn all_files() -> (Map<Text, List<u8>>, Map<Text, Bool>) {
  scenarios.main_host().edit_disk(disk => (disk.files, disk.folders))
}

fn expect_refused(command: Str) {
  before = all_files()
  program = start_command(command, has_terminal: true)
  expect program.wait_for_exit(2s) == 1 and all_files() == before
  expect program.stderr().lines() is [line] and line.contains("can't use the feed")
}

test "no name that's saved under can be the feed's, wherever that is" with scenarios {
  play(() => {
    folder = each("cast", "new")
    for name in names_saved_under() {
      for place in ["", "./", "cast/", "new/", "cast/../elsewhere/"] {
        expect_refused("watch plan {place}{name} {folder}")
      }
    }
  })
}

test "nor can the feed be a saved file under another name" with scenarios {
  play(() => {
    for at, name in names_saved_under() {
      file_details.make_symlink_below(io.Folder.open_to_edit("."), "link-{at}.csv", "cast/{name}")
      expect_refused("watch plan link-{at}.csv cast")
    }
  })
}

test "a feed may be in the folder, with a name that's only like a saved one" with scenarios {
  play(() => {
    feed = each("out/old-bottles.csv", "out/cast.json.csv", "bottles.csv/feed.csv")
    write_file("plan", small_plan)
    write_file(feed, "0,4,,,\n1,8,,,\n")
    program = start_command("watch plan {feed} out", has_terminal: true)
    expect shows(program, "8.0 dbar")
    program.type_text("uyq")
    expect program.wait_for_exit(1s) == 0 and read_file(feed) == "0,4,,,\n1,8,,,\n"
  })
}

test "an r that can't be saved is reported, and tried again until the end" with scenarios {
  play(() => {
    program = start_soaked()
    scenarios.set_disk_fault(each(scenarios.DiskFault.full, :stalled("cast")))
    confirm_restart(program)
    add_readings(depths(3, 100))
    expect consistently(3s, () => screen(program).contains("Not saved"))

    if each(true, false) {
      scenarios.set_disk_fault(:ok)
      expect becomes_true(2s, () => not screen(program).contains("Not saved"))
      expect shows_all(relaunch(program), after_soak)
    } else {
      program.type_text("q")
      expect program.wait_for_exit(40s) == 1 and program.stdout().count("bottle,") == 0
      expect program.stderr().contains("can't save that the profile was started again")
    }
  })
}

test "an r is saved even if the operator quits at once, and the feed's disk has hung"
    with scenarios {
  play(() => {
    first = start_soaked()
    is_hung = each(true, false)
    if is_hung { scenarios.set_disk_fault(:stalled("feed.csv")) }
    add_readings(depths(3, 12) + depths(11, 2), is_pump_on: false)
    first.type_text("ryq")
    scenarios.wait(3s)
    if is_hung { scenarios.set_disk_fault(:ok) }
    expect first.wait_for_exit(1s) == 0

    second = launch()
    expect shows_all(second, ["2.0 dbar", "0 kept, 0 set aside"])
    add_readings(depths(3, 100))
    expect shows_all(second, after_soak) and not screen(second).contains("Not saved")
    expect shows_all(relaunch(second), after_soak)
  })
}

test "a crash, a power cut or a bad disk at any point loses no r that was shown as saved"
    with scenarios {
  play(() => {
    first = start_soaked()
    simulate(() => {
      first.type_text("ry")
      scenarios.wait(300ms)
    })

    shown = screen(first)
    scenarios.power_loss()
    second = launch()
    expect shows(second, "2.0 dbar")
    is_restarted = shows_all(second, ["0 kept, 0 set aside"])
    expect is_restarted or shows_all(second, ["10 kept, 10 set aside"])
    if shown.contains(" 0 kept") and not shown.contains("Not saved") { expect is_restarted }
  })
}

test "an added stop is saved at once, and outlasts a kill" with scenarios {
  play(() => {
    first = start_with_spares(1)
    first.type_text("a65\r")
    rows = ["4 65 extra next", "2 50 50 dbar", "3 20 20 dbar", "1 spare left"]
    expect shows_all(first, rows) and sheet_rows()[3] == "4,extra,65,pending,,,,,,,"
    (record, sheet) = (saved_record(), sheet_rows())

    second = relaunch(first)
    expect shows_all(second, rows)
    settle(80, 65)
    expect shows(second, "Close bottle 4, then press Space")
    scenarios.wait(1s)
    expect saved_record() == record and sheet_rows() == sheet
  })
}

test "a practice cast can add a stop too" with scenarios {
  play(() => {
    write_file("plan", "bottles 2\n7")
    program = start_command("practice --plan plan --seed 1", has_terminal: true)
    expect shows(program, "1 of 1")
    program.type_text("uya6\rq")
    expect program.wait_for_exit(1s) == 0 and program.stdout().contains("\n2,extra,6,pending,")
  })
}

test "and move one, and the screen has room for every key" with scenarios {
  play(() => {
    write_file("plan", "bottles 2\n7 x2")
    program = start_command("practice --plan plan --seed 1", has_terminal: true)
    expect shows(program, "2 of 2")
    program.type_text("uy ym6\r")
    expect shows(program, "Bottle 2 at 6 dbar")
    expect shows_all(program, ["m move", "x misfire", "q quit", "+ faster", "- slower"])
    program.type_text("q")
    expect program.wait_for_exit(1s) == 0 and program.stdout().contains("\n2,7 dbar,6,pending,")
  })
}

test "a mark stands though the bottle can't be replaced, and outlasts a kill" with scenarios {
  play(() => {
    first = start_with_spares(2)
    before = sheet_rows()
    first.type_text("\x1b[A\x1b[Axy")
    expect shows(first, "Can't replace bottle 1: it would take bottle 2 back down from 50 dbar.")
    rows = ["1 80 80 dbar misfired", "2 spares left"]
    expect shows_all(first, rows) and shows_all(relaunch(first), rows)
    expect sheet_rows() == [before[0].trim_suffix(",") + "yes,"] + before[1..]
  })
}

test "a replacement can itself misfire and be replaced" with scenarios {
  play(() => {
    program = start_with_spares(2)
    add_readings([50])
    scenarios.wait(200ms)
    program.type_text("xyy")
    close_bottle(program, 4)
    program.type_text("xyy")
    expect shows(program, "Close bottle 5")
    expect sheet_rows() == [
      "1,80 dbar,80,settled,146.000,80.000,10.0000,35.0000,200.0000,,",
      "2,50 dbar,50,settled,204.000,50.000,10.0000,35.0000,200.0000,yes,",
      "3,20 dbar,20,pending,,,,,,,",
      "4,50 dbar,50,settled,205.000,50.000,10.0000,35.0000,200.0000,yes,2",
      "5,50 dbar,50,pending,,,,,,,4",
    ]
  })
}

test "each mark, added stop and move says Not saved until it's safe" with scenarios {
  play(() => {
    program = start_with_spares(1)

    // The mark is saved while the next question is still open.
    for (keys, bottle, ending) in [
      ("xy", 1, ",yes,"),
      ("y", 4, ",1"),
      ("a65\r", 5, "pending,,,,,,,"),
      ("m70\r", 4, ",70,pending,,,,,,,1"),
    ] {
      scenarios.set_disk_fault(:stalled("cast"))
      program.type_text(keys)
      scenarios.wait(50ms)
      expect consistently(3s, () => screen(program).contains("Not saved"))

      scenarios.set_disk_fault(:ok)
      expect becomes_true(2s, () => not screen(program).contains("Not saved"))
      expect sheet_rows()[bottle - 1].ends_with(ending)
    }
  })
}

test "a crash, a power cut or a bad disk at any point loses no mark or stop that was shown as saved"
    with scenarios {
  play(() => {
    first = start_with_spares(1)
    before = saved_record().ascent
    simulate(() => {
      first.type_text("xyy")
      scenarios.wait(300ms)
    })

    shown = screen(first)
    scenarios.power_loss()
    expect shows(launch(), "Resumed")

    after = saved_record().ascent
    expect after.outcomes == before.outcomes
    expect after.stops.filter(stop => stop.replaces is none) == before.stops
    if not shown.contains("Not saved") {
      if shown.contains("misfired") { expect after.misfired == [1] }
      if shown.contains("1 spare left") { expect after.next()?.replaces == 1 }
    }
  })
}

test "each move is saved at once, and outlasts a kill" with scenarios {
  play(() => {
    var program = start_with_spares(1)
    before = sheet_rows()
    for depth in [56, 45, 15] {
      program.type_text("m{depth}\r")
      rows = ["2 {depth} 50 dbar", "3 20 20 dbar", "2 spares left"]
      sheet = [before[0], "2,50 dbar,{depth},pending,,,,,,,"] + before[2..]
      scenarios.wait(50ms)
      expect sheet_rows() == sheet and shows_all(program, rows.map(row => row[..]))
      expect not screen(program).contains("Resumed")

      program = relaunch(program)
      expect shows_all(program, rows.map(row => row[..])) and sheet_rows() == sheet
    }
  })
}

test "a stop that's moved back before the first move is saved ends up where it was" with scenarios {
  play(() => {
    program = start_with_spares(1)
    before = (saved_record(), sheet_rows())
    scenarios.set_disk_fault(each(scenarios.DiskFault.full, :stalled("cast")))
    program.type_text("m56\r")
    expect shows(program, "Not saved")
    program.type_text("m50\r")
    expect consistently(2s, () => screen(program).contains("Not saved"))

    scenarios.set_disk_fault(:ok)
    if each(true, false) {
      expect becomes_true(2s, () => not screen(program).contains("Not saved"))
      program.signal(:kill)
      expect program.wait_for_exit(1s) is not none
    } else {
      program.type_text("q")
      expect program.wait_for_exit(1s) == 0
    }

    expect (saved_record(), sheet_rows()) == before
  })
}

test "a crash, a power cut or a bad disk at any point loses no move that was shown as saved"
    with scenarios {
  play(() => {
    first = start_ascent()
    before = saved_record().ascent
    simulate(() => {
      first.type_text("m7\r")
      scenarios.wait(100ms)
      first.type_text("m6\rm18\r")
      scenarios.wait(300ms)
    })

    shown = screen(first)
    scenarios.power_loss()
    expect shows(launch(), "Resumed")

    // The first move puts bottle 2 next, and the second puts bottle 1 next again.
    after = saved_record().ascent
    route = after.stops.map(stop => (Int(stop.bottle), Int(stop.depth)))
    routes: List<List<(Int, Int)>> = [
      [(1, 18), (2, 10), (3, 5)],
      [(2, 10), (1, 7), (3, 5)],
      [(1, 7), (2, 6), (3, 5)],
      [(1, 18), (2, 6), (3, 5)],
    ]
    expect routes.has(route) and after.outcomes == before.outcomes
    if not shown.contains("Not saved") {
      words = shown.words().list().join(" ")
      on_screen = routes.find_where(
        each => each.all(((bottle, depth)) => words.contains(" {bottle} {depth} "))
      )
      if on_screen is some(at) { expect routes[at..].has(route) }
    }
  })
}

const settled_row = "1,80 dbar,80,settled,146.000,80.000,"

test "a folder that's deleted is reported, however soon the operator quits" with scenarios {
  play(() => {
    program = start_with_spares(1)
    io.remove_tree("cast")
    if each(true, false) {
      expect becomes_true(3s, () => screen(program).contains("Not saved"))
    }

    program.type_text("q")
    expect program.wait_for_exit(2s) == 1 and program.stdout().contains(settled_row)
  })
}

test "saving carries on if it's renamed and put back" with scenarios {
  play(() => {
    program = start_with_spares(1)
    io.rename("cast", "moved")
    expect becomes_true(3s, () => screen(program).contains("Not saved"))
    io.rename("moved", "cast")
    expect becomes_true(3s, () => not screen(program).contains("Not saved"))
    program.type_text("syq")
    expect program.wait_for_exit(2s) == 0 and sheet_rows()[1].contains("skipped")
  })
}

fn saved_files() -> (Text?, Text?) { (read_file("cast/cast.json"), read_file("cast/bottles.csv")) }

test "nothing is saved over the record of a second copy that has taken its name" with scenarios {
  play(() => {
    first = start_with_spares(1)
    io.rename("cast", "moved")
    write_file("plan", "bottles 2\n60\n30\n")
    second = launch()
    expect shows(second, "98 kept")
    second.type_text("uy")
    settle(80, 60)
    close_bottle(second, 1)
    if each(true, false) {
      second.type_text("q")
      expect second.wait_for_exit(1s) == 0
    }

    theirs = saved_files()
    first.type_text("sy")
    scenarios.wait(2s)
    expect saved_files() == theirs and screen(first).contains("Not saved")
    first.type_text("q")
    expect first.wait_for_exit(2s) == 1 and saved_files() == theirs
    expect first.stdout().contains(settled_row) and first.stdout().contains("2,50 dbar,50,skipped")
  })
}

type Mishap = rename | delete | take_name | put_back | record | wait
type Mishaps = List<Mishap> where it.size <= 6

// Where the cast's own folder is.
type Whereabouts = home | away | deleted

// Until the cast has something to save, its stage is `begun`.
type Stage = begun | restarted | ascending

fn expect_folder_watched(stage: Stage, mishaps: [Mishap]) {
  program = if stage is :ascending { start_ascent() } else { start_soaked() }
  if stage is :restarted { confirm_restart(program) }
  scenarios.wait(300ms)

  var own = Whereabouts.home, is_name_taken = false, has_record = stage is not :begun
  for mishap in mishaps {
    match mishap {
      :rename => if own is :home {
        io.rename("cast", "moved")
        own = :away
      }
      :delete => if own is not :deleted {
        io.remove_tree(if own is :home { "cast" } else { "moved" })
        own = :deleted
      }
      :take_name => if own is not :home {
        write_file("cast/cast.json", "another's")
        is_name_taken = true
      }
      :put_back => if own is :away {
        io.remove_tree("cast")
        io.rename("moved", "cast")
        (own, is_name_taken) = (:home, false)
      }
      :record => {
        program.type_text(if stage is :ascending { "m7\r" } else { "ry" })
        has_record = true
      }
      :wait => {
        scenarios.wait(3s)
        expect screen(program).contains("Not saved") == (has_record and own is not :home)
      }
    }
  }

  program.type_text("q")
  expect program.wait_for_exit(2s) == if own is :home { 0 } else { 1 }
  expect program.stdout().contains("bottle,request") == (stage is :ascending and own is not :home)
  if is_name_taken {
    expect io.list_names("cast") == ["cast.json"] and read_file("cast/cast.json") == "another's"
  } else if own is not :home {
    expect not io.exists("cast")
  }
}

test "whatever befalls the folder, the operator is told, and another's is left alone" (
  stage: Stage,
  mishaps: Mishaps,
) with scenarios {
  play(() => expect_folder_watched(stage, mishaps))
}

test "even if it's the working folder" with scenarios {
  play(() => {
    write_file("/tmp/plan", small_plan)
    program = start_command("watch /tmp/plan /tmp/feed.csv .", has_terminal: true)
    program.type_text("uy")
    expect becomes_true(2s, () => read_file("bottles.csv") is not none)
    scenarios.wait(300ms)
    io.remove_tree("/here")
    program.type_text("q")
    expect program.wait_for_exit(2s) == 1 and program.stdout().contains("bottle,request")
  })
}

test "looking for the folder on a disk that hangs holds up nothing but the end" with scenarios {
  play(() => {
    program = start_holding(146)
    scenarios.set_disk_fault(:stalled("cast"))
    for tenth in 1460..1490 {
      stream(tenth, tenth + 1, haul: tenth % 2)
      scenarios.wait(50ms)
      expect screen(program).contains(if tenth % 2 == 0 { "80.0 dbar" } else { "79.9 dbar" })
    }

    expect not screen(program).contains("Not saved")
    program.type_text("q")
    expect program.wait_for_exit(25s) is none and program.stderr().contains("waiting up to 30s")
    is_answered = each(true, false)
    if is_answered { scenarios.set_disk_fault(:ok) }
    expect program.wait_for_exit(10s) == if is_answered { 0 } else { 1 }
    expect program.stdout().contains("bottle,request") == not is_answered
  })
}
