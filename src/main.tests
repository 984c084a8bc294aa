// These tests run the real main on a simulated machine, where waiting takes no time.
import extra/tui
import server/scenarios { HostProcess, becomes_true, run_command, start_command, write_file }

const small_plan = "bottles 3\nsettle 2\nbottom\n10\nsurface\n"

fn screen(program: HostProcess) -> Text {
  var pane = tui.Pane.new(80, 24, 0)
  _ = pane.push(program.terminal_output().bytes)
  pane.frame(0).text()
}

fn shows(program: HostProcess, text: Str) -> Bool {
  becomes_true(2s, () => screen(program).contains(text))
}

test "the screen waits for the feed, and then follows it" with scenarios {
  scenarios.run(main, autostart: false, () => {
    write_file("plan", small_plan)
    program = start_command("watch plan feed.csv", has_terminal: true)
    expect shows(program, "Can't read the feed")

    write_file("feed.csv", "1,103.2,14.021,35.11,\n")
    expect shows(program, "103.2 dbar") and shows(program, "T 14.021 °C   S 35.110 PSU   O₂ --")
    expect not screen(program).contains("Can't read the feed")

    // What was in the file at first may be old, and only what's added to it is live.
    expect shows(program, "no signal")
    write_file("feed.csv", "1,103.2,14.021,35.11,\n2,104,,,\n3,103.5,,,\nnoise\n")
    expect shows(program, "● live") and shows(program, "1 kept, 1 set aside, 1 damaged")
    expect becomes_true(4s, () => screen(program).contains("no signal"))

    program.type_text("q")
    expect program.wait_for_exit(1s) == 0
  })
}

test "it says so if there's no terminal" with scenarios {
  scenarios.run(main, autostart: false, () => {
    result = run_command("practice")
    expect result.exit_code == 1 and result.stderr.contains("can't use the terminal")
  })
}

test "a practice cast needs no feed, and can be sped up" with scenarios {
  scenarios.run(main, autostart: false, () => {
    program = start_command("practice --seed 1", has_terminal: true)
    expect shows(program, "● practice ×16") and shows(program, "▼")
    program.type_text("+++")
    expect shows(program, "● practice ×64")

    program.type_text("\x03")
    expect program.wait_for_exit(1s) == 130
  })
}

test "a mistake in the plan is reported before the screen opens" with scenarios {
  scenarios.run(main, autostart: false, () => {
    write_file("plan", "bottles 12\nbottom x0\n")
    result = run_command("watch plan feed.csv")
    expect result.exit_code == 1
    expect result.stderr
      == "sampler: can't use the plan: line 2: a count of bottles goes from 1 to 99\n"
  })
}
