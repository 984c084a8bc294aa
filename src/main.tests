// Launching the program, and practice casts. The tests of a real cast are in test/, by subject.
import server/scenarios { run_command, start_command, write_file }
import /test/scene { shows, shows_all }

// Runs a scene, with the program installed but not yet launched.
pub fn play(scene: fn()) { scenarios.run(main, autostart: false, scene: scene) }

test "the program says so if there's no terminal" with scenarios {
  play(() => {
    result = run_command("practice")
    expect result.exit_code == 1 and result.stderr.contains("can't use the terminal")
  })
}

test "a mistake in the plan is reported before the screen opens" with scenarios {
  play(() => {
    write_file("plan", "bottles 12\nbottom x0\n")
    result = run_command("watch plan feed.csv cast")
    expect result.exit_code == 1
    expect result.stderr
      == "sampler: can't use the plan: line 2: a count of bottles goes from 1 to 99\n"
  })
}

test "a bad reserve is reported before the screen opens" with scenarios {
  play(() => {
    (lines, problem) = each(
      ("reserve 5", "line 2: the reserve goes from 0 to one less than the number of bottles"),
      ("reserve -1", "line 2: the reserve goes from 0 to one less than the number of bottles"),
      ("reserve 2\nreserve 2", "line 3: that was already set"),
    )
    write_file("plan", "bottles 5\n{lines}\n80\n50\n20\n10\n")
    result = run_command("watch plan feed.csv cast")
    expect result.exit_code == 1 and result.stderr == "sampler: can't use the plan: {problem}\n"
  })
}

test "a practice cast needs no feed, and can be sped up" with scenarios {
  play(() => {
    program = start_command("practice --seed 1", has_terminal: true)
    expect shows(program, "● practice ×16") and shows(program, "▼")
    program.type_text("+++")
    expect shows(program, "● practice ×64")

    program.type_text("\x03")
    expect program.wait_for_exit(1s) == 130
  })
}

test "a practice cast slows to real time and no further, and prints no sheet on the way down"
    with scenarios {
  play(() => {
    program = start_command("practice --seed 1", has_terminal: true)
    for (key, pace) in [("-", 8), ("-", 4), ("-", 2), ("-", 1), ("-", 1), ("+", 2)] {
      program.type_text(key)
      scenarios.wait(200ms)
      expect shows_all(program, ["● practice ×{pace}"])
    }

    program.type_text("q")
    expect program.wait_for_exit(1s) == 0 and not program.stdout().contains("bottle,request")
  })
}

test "a practice cast can use any plan, and prints its sheet at the end" with scenarios {
  play(() => {
    write_file("plan", "bottles 2\n7")
    program = start_command("practice --plan plan --seed 1", has_terminal: true)
    expect shows(program, "1 of 1")
    program.type_text("uysyq")
    expect program.wait_for_exit(1s) == 0
    expect program.stdout().contains("1,7 dbar,7,skipped,,,,,,,\n2,,,spare")
  })
}

test "a practice cast can add a stop" with scenarios {
  play(() => {
    write_file("plan", "bottles 2\n7")
    program = start_command("practice --plan plan --seed 1", has_terminal: true)
    expect shows(program, "1 of 1")
    program.type_text("uya6\rq")
    expect program.wait_for_exit(1s) == 0 and program.stdout().contains("\n2,extra,6,pending,")
  })
}

test "a practice cast can move a stop, and its screen has room for every key" with scenarios {
  play(() => {
    write_file("plan", "bottles 2\n7 x2")
    program = start_command("practice --plan plan --seed 1", has_terminal: true)
    expect shows(program, "2 of 2")
    program.type_text("uy ym6\r")
    expect shows(program, "Bottle 2 at 6 dbar")
    expect shows_all(program, ["m move", "x misfire", "q quit", "+ faster", "- slower"])
    program.type_text("q")
    expect program.wait_for_exit(1s) == 0 and program.stdout().contains("\n2,7 dbar,6,pending,")
  })
}
