// A program that stops and is launched again carries on with its cast.
import server/scenarios { becomes_true, read_file, run_command, start_command, write_file }
import /src/main { play }
import /src/plan
import ./scene {
  add_lines, add_readings, after_soak, confirm_restart, depths, launch, relaunch, saved_record,
  screen, sheet_rows, shows, shows_all, small_plan, soak_plan, start_ascent, start_soaked,
  watch_command,
}

// An ascent is resumed from its record.

test "a bottle that's shown as closed outlasts a crash, and the ascent carries on" with scenarios {
  play(() => {
    first = start_ascent()
    first.type_text(" ")
    expect shows(first, "18.0 ✓")
    if each(true, false) { first.signal(:kill) } else { scenarios.power_loss() }
    expect first.wait_for_exit(1s) is not none

    // The frame settled at the next stop meanwhile, but those readings may be old by now.
    write_file("plan", "bottles 1\nsurface")
    add_readings([14, 10, 10, 10])
    second = launch()
    expect shows(second, "10.0 dbar") and shows(second, "Resumed") and shows(second, "No signal")
    add_readings([11])
    expect shows(second, "Close bottle")
    second.type_text(" ")
    expect shows(second, "Bottle 2 settled")
    second.type_text("q")

    expect second.wait_for_exit(1s) == 0
    expect sheet_rows() == [
      "1,bottom,18,settled,7.000,18.000,10.0000,35.0000,200.0000,,",
      "2,10 dbar,10,settled,12.000,11.000,10.0000,35.0000,200.0000,,",
      "3,surface,5,pending,,,,,,,",
    ]
  })
}

test "the profile outlasts a relaunch on the way up, whatever the feed holds by then"
    with scenarios {
  play(() => {
    first = start_ascent()
    descent = saved_record().profile
    expect saved_record().plan == plan.parse(small_plan)
    expect descent.bins.map(bin => Int(bin.depth)) == [4, 8, 12, 16, 20]
    first.signal(:kill)
    expect first.wait_for_exit(1s) is not none

    if each(true, false) { write_file("feed.csv", "") }
    add_readings([22, 26, 30])
    second = launch()
    expect shows(second, "30.0 dbar")
    second.type_text("syq")
    expect second.wait_for_exit(1s) == 0
    expect saved_record().ascent.outcomes == [:skipped] and saved_record().profile == descent
  })
}

test "an ascent that's resumed has the profile from after r" with scenarios {
  play(() => {
    first = start_soaked()
    confirm_restart(first)
    add_readings(depths(3, 100))
    expect shows_all(first, after_soak)
    first.type_text("uy")
    expect shows(first, "ASCENT")
    expect shows_all(relaunch(first), ["98 kept, 0 set aside", "1 98 bottom", "2 60 salinity-min"])
  })
}

test "a sheet that a crash left behind its record is written again" with scenarios {
  play(() => {
    first = start_ascent()
    stale = read_file("cast/bottles.csv") else panic("it's saved when the ascent begins")
    first.type_text("syq")
    expect first.wait_for_exit(1s) == 0
    write_file("cast/bottles.csv", stale)

    expect shows(launch(), "Resumed")
    expect becomes_true(2s, () => sheet_rows()[0] == "1,bottom,18,skipped,,,,,,,")
  })
}

test "a feed on a share that hangs doesn't stop a cast from being resumed" with scenarios {
  play(() => {
    first = start_ascent()
    first.type_text("q")
    expect first.wait_for_exit(1s) == 0

    scenarios.set_disk_fault(:stalled("feed.csv"))
    second = launch()
    expect becomes_true(10s, () => screen(second).contains("isn't answering"))
    expect screen(second).contains("ASCENT")
  })
}

test "a record whose stops are out of order is refused, and left alone" with scenarios {
  play(() => {
    program = start_ascent()
    program.type_text("q")
    expect program.wait_for_exit(1s) == 0

    (deep, shallow) = (`{"bottle":1,"depth":18,"demand":0}`, `{"bottle":2,"depth":10,"demand":1}`)
    edited = (read_file("cast/cast.json") else "").replace("{deep},{shallow}", "{shallow},{deep}")
    write_file("cast/cast.json", edited)
    result = run_command(watch_command)
    expect result.exit_code == 1 and result.stderr.contains("can't resume")
    expect read_file("cast/cast.json") == edited
  })
}

test "a record or an r that can't be read isn't taken for a new cast" with scenarios {
  play(() => {
    write_file("plan", small_plan)
    (path, contents) = each(
      ("cast/cast.json", ""),
      ("cast/cast.json", "\{"),
      ("cast/cast.json/inside", ""),
      ("cast/restart.json", "\{"),
    )
    write_file(path, contents)
    result = run_command(watch_command)
    expect result.exit_code == 1 and result.stderr.contains("can't resume")
    expect read_file(path) == contents
  })
}

// A descent is rebuilt from the feed, without what `r` threw out.

test "a soak stays out of the profile after a relaunch" with scenarios {
  play(() => {
    first = start_soaked()
    confirm_restart(first)
    add_readings(depths(3, 40))
    expect shows_all(first, ["38 kept"])

    second = relaunch(first)
    expect shows_all(second, ["38 kept, 0 set aside"])
    add_readings(depths(41, 100))
    expect shows_all(second, after_soak)
  })
}

test "a feed that was replaced before a relaunch is read whole" with scenarios {
  play(() => {
    first = start_soaked()
    confirm_restart(first)
    add_readings(depths(3, 40))
    first.signal(:kill)
    expect first.wait_for_exit(1s) is not none

    write_file("feed.csv", "")
    add_readings(depths(2, 70))
    expect shows_all(launch(), ["68 kept", "bottom 68"])
  })
}

type Jump = Int where -40 <= it <= 40
type Event = sink | rise | jump(Jump) | noise | restart | relaunch
type Events = List<Event> where it.size <= 6

// A jump's readings agree with each other, so only the limit on sinking can keep them out.
fn Event.moves(self) -> List<Int> {
  match self {
    :sink => [4, 4]
    :rise => [-3]
    :jump(distance) => [distance, 1]
    :noise | :restart | :relaunch => []
  }
}

// Two copies follow one feed and get the same keys, but only one is ever relaunched.
fn expect_relaunches_to_change_nothing(events: [Event]) {
  write_file("plan", soak_plan)
  add_readings([40, 44])
  var relaunched = launch(), depth = 44
  steady = start_command("watch plan feed.csv steady", has_terminal: true)
  for event in events + [Event.relaunch, :sink] {
    for move in event.moves() {
      depth = max(depth + move, 0)
      add_readings([depth])
    }

    if event is :noise { add_lines("noise\n") }
    if event is :relaunch { relaunched = relaunch(relaunched) }
    scenarios.wait(300ms)
    if event is :restart {
      for program in [relaunched, steady] { confirm_restart(program) }
    }
  }

  expect screen(relaunched) == screen(steady)
}

test "a relaunch changes nothing, whenever r was pressed" (before: Events, after: Events)
    with scenarios {
  set_time_limit(120s)
  play(() => {
    expect_relaunches_to_change_nothing(before + [Event.restart] + after)
  })
}

// A quick run's few generated lists seldom have a glitch next to an r.
test "a relaunch changes nothing if r was pressed during a glitch, or just after one"
    with scenarios {
  play(() => {
    cases: List<List<Event>> = [
      [:jump(40), :restart, :rise, :sink],
      [:jump(-40), :jump(40), :noise, :restart, :sink],
      [:jump(-40), :restart, :jump(40), :restart, :sink],
    ]
    expect_relaunches_to_change_nothing(each(cases))
  })
}
