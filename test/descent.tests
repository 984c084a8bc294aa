// The way down: the stops that are on offer, and which readings the profile has, with or without
// `r`.
import server/scenarios { HostProcess, read_file, write_file }
import /src/feed { Batch }
import /src/main { play }
import /src/reading { Dbar, Line, Reading }
import ./desk { Reply, has_row, lowered_to }
import ./scene {
  add_lines, add_readings, after_soak, confirm_restart, depths, launch, sheet_rows, shows_all,
  soak_plan, start_soaked,
}

// The frame has gone down from 2 to 100 dbar, through water with this much oxygen.
fn start_with_oxygen(requests: Str, oxygen: fn(Int) -> Int) -> HostProcess {
  write_file("plan", "bottles 5\nreserve 2\n{requests}")
  add_lines(depths(2, 100).map(depth => "{depth - 1},{depth},10,35,{oxygen(depth)}\n").join(""))
  launch()
}

test "bottles move to more important features as they're found" {
  var early = lowered_to(7), late = lowered_to(50)
  expect has_row(early.screen(), "oxygen-min not found")
    and has_row(early.screen(), "surface 5 1 of 1")
  expect has_row(late.screen(), "oxygen-min 30 2 of 2")
    and has_row(late.screen(), "surface 5 0 of 1")
}

test "the stops on the screen follow readings that come many at a time" {
  var desk = lowered_to(7)
  lines = List.filled_by(20, at => Line.reading(Reading {
    time: reading.Seconds.units((9 + at) * 1000),
    pressure: Dbar.units((8 + at) * 1000),
  }))

  desk.app.receive(Batch { lines, written_after: desk.now })
  expect has_row(desk.screen(), "bottom 25 1 of 1")
    and has_row(desk.press("uy"), "1 25 bottom next")
}

test "a range needs six decibars to show a layer" with scenarios {
  play(() => {
    program = start_with_oxygen("oxygen-min 60-65\noxygen-min 60-64\n", depth => if depth <= 62 {
      200
    } else {
      100
    })

    expect shows_all(program, [
      "98 kept",
      "oxygen-min 60-65 64 1 of 1",
      "oxygen-min 60-64 not found",
    ])
  })
}

test "smoothing flattens a slope in a narrow range, and a range from 0 begins at 1" with scenarios {
  play(() => {
    program = start_with_oxygen("oxygen-min 60-65\noxygen-min 0-50\n", depth => 1000 - 10 * depth)
    expect shows_all(program, [
      "98 kept",
      "oxygen-min 60-65 not found",
      "oxygen-min 1-50 49 1 of 1",
    ])
    program.type_text("uyq")
    expect program.wait_for_exit(1s) == 0
      and sheet_rows()[0] == "1,oxygen-min 1-50,49,pending,,,,,,,"
  })
}

test "the operator is told why readings aren't being used" {
  var desk = lowered_to(50)
  expect desk.move_through([900]).contains("no gap, jump")
  expect desk.move_through([901]).contains("can't have sunk")

  screen = desk.move_through([51, 52])
  expect not screen.contains("no gap, jump") and not screen.contains("can't have sunk")
}

test "an operator who forgets to begin the ascent is reminded" {
  var desk = lowered_to(50)
  expect not desk.move_through([46, 42]).contains("Press u")
  expect desk.move_through([38]).contains("Press u")
}

test "the ascent begins only once it's confirmed, and then lists the bottles from deep to shallow" {
  var desk = lowered_to(50)
  expect desk.press("un").contains("DESCENT")

  screen = desk.press("uy")
  expect screen.contains("ASCENT")
  for row in [
    "1 48 bottom next",
    "2 30 oxygen-min",
    "3 30 oxygen-min",
    "thermocline not found",
    "5 surface no bottle",
  ] {
    expect has_row(screen, row)
  }
}

// After a confirmed `r`, no earlier reading has any part in the profile.

test "r is offered only on the way down" {
  var desk = lowered_to(50)
  expect has_row(desk.screen(), "r start again") and not desk.press("uy").contains("start again")
}

test "a soak has no part in the stops once the profile is restarted" with scenarios {
  play(() => {
    program = start_soaked()
    confirm_restart(program)
    add_readings(depths(3, 100))
    expect shows_all(program, after_soak)
  })
}

test "a soak is kept if the operator says no to r" with scenarios {
  play(() => {
    program = start_soaked()
    program.type_text(each("rn", "r\x1b"))
    add_readings(depths(3, 100))
    expect shows_all(program, ["98 kept, 20 set aside", "salinity-min 8"])
  })
}

test "a false depth that opens the feed can be thrown out" with scenarios {
  play(() => {
    write_file("plan", soak_plan)
    add_readings(depths(3000, 3002))
    add_readings(depths(2, 10))
    program = launch()
    expect shows_all(program, ["bottom 3000"])
    confirm_restart(program)
    add_readings(depths(11, 50))
    expect shows_all(program, ["40 kept, 0 set aside", "bottom 48"])
  })
}

test "a glitch is still kept out after r" {
  var desk = lowered_to(10)
  _ = desk.move_through([900, 901])
  _ = desk.press("ry")
  expect desk.move_through([902, 903]).contains(" 0 kept")
  expect desk.move_through([11, 12]).contains(" 1 kept")
}

test "a feed that's missing at r has nothing more to throw out" with scenarios {
  play(() => {
    program = start_soaked()
    soak = read_file("feed.csv") else panic("it has the soak")
    scenarios.remove_file("feed.csv")
    confirm_restart(program)
    if each(true, false) { write_file("feed.csv", soak) } else { add_readings([2]) }
    add_readings(depths(3, 100))
    expect shows_all(program, after_soak)
  })
}

type Unread = just_written | backlog | hung_disk

test "r also throws out the readings that the feed has, and that haven't been read" with scenarios {
  play(() => {
    program = start_soaked()
    unread = each(Unread.all)
    if unread is :backlog { add_lines("#".repeat(1_500_000) + "\n") }
    if unread is :hung_disk { scenarios.set_disk_fault(:stalled("feed.csv")) }
    add_readings(depths(3, 12) + depths(11, 2), is_pump_on: false)
    program.type_text("ry")
    scenarios.wait(5s)
    if unread is :hung_disk { scenarios.set_disk_fault(:ok) }
    scenarios.wait(3s)
    expect shows_all(program, ["0 kept, 0 set aside"])

    add_readings(depths(3, 100))
    expect shows_all(program, after_soak)
  })
}

// A model of what the operator sees on the way down, written from README.md and NOTES.md.

type Shift = Int where -5 <= it <= 5
type Turn = sink(Shift) | restart(Reply) | go_up
type Turns = List<Turn> where it.size <= 20

test "the profile has just the readings from the last confirmed r to the ascent" (turns: Turns) {
  var desk = lowered_to(3, "bottles 1\nbottom"), depth = 3
  var kept: List<Int> = [2, 3], set_aside = 0, is_ascending = false
  for turn in turns {
    match turn {
      :sink(shift) => {
        previous = depth
        depth = max(depth + shift, 0)
        _ = desk.move_through([Dbar.units(depth * 1000)])
        if is_ascending or depth <= 1 { continue }
        if depth > previous and kept.all(earlier => earlier < depth) {
          kept.push(depth)
        } else {
          set_aside += 1
        }
      }
      :restart(reply) => {
        expect desk.press("r").contains("Start the profile again?") == not is_ascending
        desk.reply(reply)
        if reply is :yes and not is_ascending { (kept, set_aside) = ([], 0) }
      }
      :go_up => {
        _ = desk.press("uy")
        is_ascending = true
      }
    }

    screen = desk.screen()
    expect screen.contains(" {kept.size} kept, {set_aside} set aside")
    expect desk.app.cast.profile.bins.map(bin => Int(bin.depth)) == kept
    deepest = kept.last() else 0
    found = if is_ascending { "1 {deepest - 2} bottom next" } else { "bottom {deepest - 2} 1 of 1" }
    expect has_row(screen, if deepest >= 7 { found } else { "bottom not found" })
  }
}
