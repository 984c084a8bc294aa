// A feed that is emptied, or that has another file put in its place.
import server/scenarios { HostProcess, consistently, read_file, write_file }
import /src/main { play }
import ./scene {
  add_lines, add_readings, after_soak, close_bottle, confirm_restart, depths, feed_lines, launch,
  relaunch, screen, sheet_rows, shows, shows_all, soak_plan, start_soaked,
}

const new_feed_notice = "The feed started again. If this is a new cast, press r."

fn empty_feed() {
  write_file("feed.csv", "")
  scenarios.wait(300ms)
}

// The last station's file is still there at first, and is then replaced.
fn start_at_next_station() -> HostProcess {
  write_file("plan", soak_plan)
  add_readings(depths(2, 100))
  program = launch()
  expect shows_all(program, ["bottom 98"]) and not screen(program).contains(new_feed_notice)

  // The comment puts the clock on by a second, so these aren't the same lines again.
  write_file("feed.csv", "# the next station\n")
  add_readings(depths(2, 10))
  expect shows(program, new_feed_notice) and not screen(program).contains("coming up")
  program
}

fn start_for_bottom(pressures: [Int]) -> HostProcess {
  write_file("plan", soak_plan)
  add_readings(pressures)
  program = launch()
  expect shows(program, " {pressures[pressures.size - 1]}.0 dbar")
  program
}

// The frame soaked at 5 dbar, closed bottle 1 at 80, and is at 70. This returns the feed's lines.
fn start_above_first_stop() -> (HostProcess, List<Text>) {
  lines = feed_lines(
    1,
    List.filled(60, 5) + depths(6, 100) + depths(99, 80) + List.filled(32, 80) + depths(79, 70),
  )

  write_file("plan", "bottles 3\n80\n5\n")
  add_lines(lines[..155].join(""))
  program = launch()
  expect shows(program, "100.0 dbar")
  program.type_text("uy")
  add_lines(lines[155..207].join(""))
  close_bottle(program, 1)
  add_lines(lines[207..].join(""))
  expect shows(program, "70.0 dbar")
  (program, lines)
}

// The frame comes up from 69 dbar to 5 and holds there, and the last line is the first to be ready.
fn close_second_bottle(program: HostProcess, first_time: Int, ready_time: Int) {
  lines = feed_lines(first_time, depths(69, 5) + List.filled(ready_time - first_time - 64, 5))
  add_lines(lines[..lines.size - 1].join(""))
  expect shows(program, "s to settle")
  scenarios.wait(1s)
  add_lines(lines[lines.size - 1])
  close_bottle(program, 2)
  expect sheet_rows()[1].starts_with("2,5 dbar,5,settled,{ready_time}.000,5.000,")
}

// The new file is more of the same cast, unless the operator presses `r`.

test "a replaced feed is pointed out, and r makes it a new cast" with scenarios {
  play(() => {
    program = start_at_next_station()
    confirm_restart(program)
    add_readings(depths(11, 30))
    expect shows_all(program, ["bottom 28"]) and not screen(program).contains(new_feed_notice)
    expect shows_all(relaunch(program), ["20 kept, 0 set aside", "bottom 28"])
  })
}

test "a replaced feed is the same cast without r, and its notice stays until the profile grows"
    with scenarios {
  play(() => {
    program = start_at_next_station()
    add_readings(depths(11, 100))
    expect shows_all(program, ["100.0 dbar", "98 kept", new_feed_notice])
    add_readings([101])
    expect shows_all(program, ["99 kept"]) and not screen(program).contains(new_feed_notice)
  })
}

test "a feed that's replaced with other lines on the way up is more of the same cast"
    with scenarios {
  play(() => {
    (program, _) = start_above_first_stop()
    empty_feed()
    close_second_bottle(program, 1, 93)
  })
}

type Move = deeper | replace_feed | restart(Bool) | go_up(Bool)
type Moves = List<Move> where it.size <= 8

test "the notice is shown just while the profile is all from before the feed was replaced" (
  moves: Moves,
) with scenarios {
  play(() => {
    write_file("plan", soak_plan)
    add_readings(depths(2, 30))
    program = launch()
    expect shows_all(program, ["28 kept"])

    var depth = 30, deepest: Int? = 30, is_ascending = false, is_shown = false
    for at, move in [Move.replace_feed] + moves {
      match move {
        :deeper => {
          add_readings(depths(depth + 1, depth + 15))
          depth += 15
          if not is_ascending and depth > (deepest else 0) { (deepest, is_shown) = (depth, false) }
        }

        // The frame is at the surface, so nothing enters the profile yet. Each file's clock begins
        // later than the last one's, so it's no copy.
        :replace_feed => {
          write_file("feed.csv", "# file {at}\n".repeat(2 * at + 1))
          add_readings([1, 1])
          (depth, is_shown) = (1, not is_ascending and deepest is not none)
        }
        :restart(is_yes) => {
          program.type_text(if is_yes { "ry" } else { "rn" })
          if is_yes { (deepest, is_shown) = (none, false) }
        }
        :go_up(is_yes) => {
          program.type_text(if is_yes { "uy" } else { "un" })
          if is_yes { (is_ascending, is_shown) = (true, false) }
        }
      }

      scenarios.wait(300ms)
      expect screen(program).contains(new_feed_notice) == is_shown
      expect not screen(program).contains("coming up")
    }
  })
}

// Writing the same feed again never makes a bottle ready, or alters the profile.

test "a feed that's copied again doesn't settle a bottle in the soak" with scenarios {
  play(() => {
    (program, lines) = start_above_first_stop()
    empty_feed()
    add_lines(lines[..47].join(""))
    expect consistently(1s, () => not screen(program).contains("Close bottle"))
    program.type_text(" ")
    expect shows(program, "Bottle 2 wasn't ready")
    program.type_text("n")

    add_lines(lines[47..].join(""))
    scenarios.wait(3s)
    expect screen(program).contains("no signal") and screen(program).contains("70.0 dbar")
    close_second_bottle(program, 218, 310)
  })
}

test "a copy doesn't let in a false pressure that was kept out" with scenarios {
  play(() => {
    program = start_for_bottom(depths(2, 20) + depths(141, 150) + depths(31, 100))
    whole = read_file("feed.csv") else panic("it has the descent")
    empty_feed()
    add_lines(whole)
    scenarios.wait(300ms)
    expect shows_all(program, ["bottom 98"])
  })
}

test "what r threw out stays out if the feed is emptied and then written again" with scenarios {
  play(() => {
    program = start_soaked()
    confirm_restart(program)
    soak = read_file("feed.csv") else panic("it has the soak")
    write_file("feed.csv", "")
    scenarios.wait(1s)
    write_file("feed.csv", soak)
    add_readings(depths(3, 100))
    expect shows_all(program, after_soak)
  })
}

test "a copy doesn't let in what r threw out, even if r came partway through it" with scenarios {
  play(() => {
    program = start_for_bottom(depths(2, 500) + depths(499, 1))
    is_partway = each(true, false)
    if not is_partway { confirm_restart(program) }

    whole = read_file("feed.csv") else panic("it has the last station's cast")
    empty_feed()
    add_lines(whole[..4000])
    scenarios.wait(300ms)
    if is_partway { confirm_restart(program) }
    add_lines(whole[4000..])
    add_readings(depths(2, 100))

    rows = ["100.0 dbar", "99 kept, 0 set aside", "bottom 98"]
    expect shows_all(program, rows) and shows_all(relaunch(program), rows)
  })
}
