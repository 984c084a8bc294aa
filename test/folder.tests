// A cast saves only into its own folder, never over the feed, and doesn't end well once that folder
// has gone.
import file_details
import io
import server/scenarios {
  becomes_true, consistently, read_file, run_command, start_command, write_file,
}
import /src/main { play }
import ./scene {
  add_readings, close_bottle, confirm_restart, depths, launch, screen, settle, sheet_rows, shows,
  small_plan, start_ascent, start_at_bottom, start_holding, start_soaked, start_with_spares, stream,
  three_stops_plan, watch_command,
}

const settled_row = "1,80 dbar,80,settled,146.000,80.000,"

fn saved_files() -> (Text?, Text?) { (read_file("cast/cast.json"), read_file("cast/bottles.csv")) }

// The names are found by running a cast, so a file that's added later is covered too.
fn names_saved_under() -> List<Text> {
  program = start_soaked()
  confirm_restart(program)
  program.type_text("uyq")
  expect program.wait_for_exit(1s) == 0
  io.list_names("cast")
}

fn all_files() -> (Map<Text, List<u8>>, Map<Text, Bool>) {
  scenarios.main_host().edit_disk(disk => (disk.files, disk.folders))
}

fn expect_refused(command: Str) {
  before = all_files()
  program = start_command(command, has_terminal: true)
  expect program.wait_for_exit(2s) == 1 and all_files() == before
  expect program.stderr().lines() is [line] and line.contains("can't use the feed")
}

// A cast writes nothing outside its folder.

test "a plain file can't be the folder, and is left as it is" with scenarios {
  play(() => {
    write_file("plan", three_stops_plan)
    add_readings(depths(2, 100))
    write_file("cast", "some notes")
    program = launch()
    expect program.wait_for_exit(1s) == 1 and program.stderr().contains("can't use the folder")
    expect read_file("cast") == "some notes"
  })
}

test "a sheet that's a link isn't saved through, and is printed at the end" with scenarios {
  play(() => {
    write_file("notes.csv", "some notes")
    io.make_folders("cast")
    file_details.make_symlink_below(io.Folder.open_to_edit("."), "cast/bottles.csv", "../notes.csv")
    program = start_at_bottom()
    program.type_text("uy")
    expect shows(program, "Not saved: ") and read_file("cast/cast.json") is not none

    program.type_text("q")
    expect program.wait_for_exit(2s) == 1 and program.stdout().contains("1,80 dbar,80,pending")
    expect read_file("notes.csv") == "some notes"
  })
}

// Only one copy of the program can use a folder at a time.

test "a second copy can't use the same folder" with scenarios {
  play(() => {
    _ = start_ascent()
    result = run_command(watch_command)
    expect result.exit_code == 1 and result.stderr.contains("another sampler")
  })
}

test "of two copies that start together, just one gets the folder" with scenarios {
  play(() => {
    write_file("plan", small_plan)
    copies = simulate(only: [], () => {
      started = [launch(), launch()]
      expect becomes_true(
        1m,
        () => started.all(
          program => program.exit_code() is not none or screen(program).contains("DESCENT")
        ),
      )
      started
    })

    expect copies.count(program => program.stderr().contains("another sampler")) == 1
    expect copies.count(program => screen(program).contains("DESCENT")) == 1
  })
}

// Nothing is saved over the feed.

test "a feed with the name of a saved file is refused, and left as it is" with scenarios {
  play(() => {
    feed = each("out/bottles.csv", "elsewhere/cast.json")
    write_file("plan", small_plan)
    write_file(feed, "0,4,,,\n1,8,,,\n")
    program = start_command("watch plan {feed} out", has_terminal: true)
    if shows(program, "8.0 dbar") { program.type_text("uyq") }

    exit_code = program.wait_for_exit(1s)
    expect read_file(feed) == "0,4,,,\n1,8,,,\n" and exit_code == 1
  })
}

test "no name that's saved under can be the feed's, wherever that is" with scenarios {
  play(() => {
    folder = each("cast", "new")
    for name in names_saved_under() {
      for place in ["", "./", "cast/", "new/", "cast/../elsewhere/"] {
        expect_refused("watch plan {place}{name} {folder}")
      }
    }
  })
}

test "the feed can't be a saved file under another name" with scenarios {
  play(() => {
    for at, name in names_saved_under() {
      file_details.make_symlink_below(io.Folder.open_to_edit("."), "link-{at}.csv", "cast/{name}")
      expect_refused("watch plan link-{at}.csv cast")
    }
  })
}

test "a feed may be in the folder, with a name that's only like a saved one" with scenarios {
  play(() => {
    feed = each("out/old-bottles.csv", "out/cast.json.csv", "bottles.csv/feed.csv")
    write_file("plan", small_plan)
    write_file(feed, "0,4,,,\n1,8,,,\n")
    program = start_command("watch plan {feed} out", has_terminal: true)
    expect shows(program, "8.0 dbar")
    program.type_text("uyq")
    expect program.wait_for_exit(1s) == 0 and read_file(feed) == "0,4,,,\n1,8,,,\n"
  })
}

// A folder that has gone is noticed, and another that has taken its name is left alone.

test "a folder that's deleted is reported, however soon the operator quits" with scenarios {
  play(() => {
    program = start_with_spares(1)
    io.remove_tree("cast")
    if each(true, false) {
      expect becomes_true(3s, () => screen(program).contains("Not saved"))
    }

    program.type_text("q")
    expect program.wait_for_exit(2s) == 1 and program.stdout().contains(settled_row)
  })
}

test "a folder that's deleted is reported even if it's the working folder" with scenarios {
  play(() => {
    write_file("/tmp/plan", small_plan)
    program = start_command("watch /tmp/plan /tmp/feed.csv .", has_terminal: true)
    program.type_text("uy")
    expect becomes_true(2s, () => read_file("bottles.csv") is not none)
    scenarios.wait(300ms)
    io.remove_tree("/here")
    program.type_text("q")
    expect program.wait_for_exit(2s) == 1 and program.stdout().contains("bottle,request")
  })
}

test "a folder that's deleted before there's anything to save is reported only at the end"
    with scenarios {
  play(() => {
    program = start_at_bottom()
    io.remove_tree("cast")
    expect consistently(4s, () => not screen(program).contains("Not saved"))

    program.type_text("q")
    expect program.wait_for_exit(2s) == 1 and not program.stdout().contains("bottle,request")
    expect program.stderr()
      .contains("can't use the folder: the folder has been deleted, renamed or replaced")
  })
}

test "saving carries on if the folder is renamed and put back" with scenarios {
  play(() => {
    program = start_with_spares(1)
    io.rename("cast", "moved")
    expect becomes_true(3s, () => screen(program).contains("Not saved"))
    io.rename("moved", "cast")
    expect becomes_true(3s, () => not screen(program).contains("Not saved"))
    program.type_text("syq")
    expect program.wait_for_exit(2s) == 0 and sheet_rows()[1].contains("skipped")
  })
}

test "nothing is saved over the record of a second copy that has taken the folder's name"
    with scenarios {
  play(() => {
    first = start_with_spares(1)
    io.rename("cast", "moved")
    write_file("plan", "bottles 2\n60\n30\n")
    second = launch()
    expect shows(second, "98 kept")
    second.type_text("uy")
    settle(80, 60)
    close_bottle(second, 1)
    if each(true, false) {
      second.type_text("q")
      expect second.wait_for_exit(1s) == 0
    }

    theirs = saved_files()
    first.type_text("sy")
    scenarios.wait(2s)
    expect saved_files() == theirs and screen(first).contains("Not saved")
    first.type_text("q")
    expect first.wait_for_exit(2s) == 1 and saved_files() == theirs
    expect first.stdout().contains(settled_row) and first.stdout().contains("2,50 dbar,50,skipped")
  })
}

test "looking for the folder on a disk that hangs holds up nothing but the end" with scenarios {
  play(() => {
    program = start_holding(146)
    scenarios.set_disk_fault(:stalled("cast"))
    for tenth in 1460..1490 {
      stream(tenth, tenth + 1, haul: tenth % 2)
      scenarios.wait(50ms)
      expect screen(program).contains(if tenth % 2 == 0 { "80.0 dbar" } else { "79.9 dbar" })
    }

    expect not screen(program).contains("Not saved")
    program.type_text("q")
    expect program.wait_for_exit(25s) is none and program.stderr().contains("waiting up to 30s")
    is_answered = each(true, false)
    if is_answered { scenarios.set_disk_fault(:ok) }
    expect program.wait_for_exit(10s) == if is_answered { 0 } else { 1 }
    expect program.stdout().contains("bottle,request") == not is_answered
  })
}

type Mishap = rename | delete | take_name | put_back | record | wait
type Mishaps = List<Mishap> where it.size <= 6

// Where the cast's own folder is.
type Whereabouts = home | away | deleted

// Until the cast has something to save, its stage is `begun`.
type Stage = begun | restarted | ascending

fn expect_folder_watched(stage: Stage, mishaps: [Mishap]) {
  program = if stage is :ascending { start_ascent() } else { start_soaked() }
  if stage is :restarted { confirm_restart(program) }
  scenarios.wait(300ms)

  var own = Whereabouts.home, is_name_taken = false, has_record = stage is not :begun
  for mishap in mishaps {
    match mishap {
      :rename => if own is :home {
        io.rename("cast", "moved")
        own = :away
      }
      :delete => if own is not :deleted {
        io.remove_tree(if own is :home { "cast" } else { "moved" })
        own = :deleted
      }
      :take_name => if own is not :home {
        write_file("cast/cast.json", "another's")
        is_name_taken = true
      }
      :put_back => if own is :away {
        io.remove_tree("cast")
        io.rename("moved", "cast")
        (own, is_name_taken) = (:home, false)
      }
      :record => {
        program.type_text(if stage is :ascending { "m7\r" } else { "ry" })
        has_record = true
      }
      :wait => {
        scenarios.wait(3s)
        expect screen(program).contains("Not saved") == (has_record and own is not :home)
      }
    }
  }

  program.type_text("q")
  expect program.wait_for_exit(2s) == if own is :home { 0 } else { 1 }
  expect program.stdout().contains("bottle,request") == (stage is :ascending and own is not :home)
  if is_name_taken {
    expect io.list_names("cast") == ["cast.json"] and read_file("cast/cast.json") == "another's"
  } else if own is not :home {
    expect not io.exists("cast")
  }
}

test "whatever befalls the folder, the operator is told, and another's is left alone" (
  stage: Stage,
  mishaps: Mishaps,
) with scenarios {
  play(() => expect_folder_watched(stage, mishaps))
}
