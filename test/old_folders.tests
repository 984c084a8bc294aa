// Folders that earlier versions of the program saved still resume.
import json
import server/scenarios { read_file, write_file }
import /src/cast { Record }
import /src/main { play }
import ./scene {
  add_readings, depths, launch, saved_record, screen, sheet_rows, shows, shows_all, soak_plan,
}

// Saved before stops could be added. The plan was `bottles 3`, `80`, `50`, the descent reached
// 100 dbar, and bottle 1 was closed.
const record_before_spares: [u8] = embed "cast_v1.json"

// Saved before stops could be moved. The plan was `bottles 5`, `reserve 2`, `80`, `50`, `20`, the
// descent reached 100 dbar, bottle 1 was closed, and a stop was added at 65.
const record_before_moves: [u8] = embed "cast_before_moves.json"

// Saved before copies were recognised, when the feed had the first two of its test's lines.
const bookmark_before_copies: [u8] = embed "restart_before_copies.json"

test "a folder from before stops could be added resumes with its record as it was" with scenarios {
  play(() => {
    write_file("cast/cast.json", record_before_spares)
    program = launch()
    expect shows_all(program, ["98 kept", "1 80 80 dbar 80.0 ✓", "2 50 50 dbar next"])
    program.type_text("q")
    expect program.wait_for_exit(1s) == 0
    expect sheet_rows() == [
      "1,80 dbar,80,settled,146.000,80.000,10.0000,35.0000,200.0000,,",
      "2,50 dbar,50,pending,,,,,,,",
      "3,,,spare,,,,,,,",
    ]

    add_readings(depths(80, 70))
    again = launch()
    expect shows(again, "Resumed")
    again.type_text("a60\r")
    expect shows_all(again, ["3 60 extra next"]) and not screen(again).contains("Resumed")
    expect saved_record().ascent.stops.map(stop => Int(stop.bottle)) == [1, 3, 2]
  })
}

test "a record from before stops could be added is refused if its stops are out of order" {
  (deep, shallow) = (`{"depth":80,"demand":0}`, `{"depth":50,"demand":1}`)
  edited = record_before_spares.replace("{deep},{shallow}", "{shallow},{deep}")
  expect json.decode_saved<Record>(edited) fails json.Error { .. }
}

test "a folder from before stops could be moved resumes as it was, and one can then be moved"
    with scenarios {
  play(() => {
    write_file("cast/cast.json", record_before_moves)
    program = launch()
    expect shows_all(program, ["1 80 80 dbar 80.0 ✓", "4 65 extra next", "1 spare left"])
    scenarios.wait(2s)
    expect read_file("cast/cast.json")?.bytes == record_before_moves
    before = sheet_rows()

    program.type_text("m70\r")
    expect shows_all(program, ["4 70 extra next"])
    expect sheet_rows() == before[..3] + ["4,extra,70,pending,,,,,,,", "5,,,spare,,,,,,,"]
  })
}

test "an r from before copies were recognised still holds" with scenarios {
  play(() => {
    write_file("plan", soak_plan)
    write_file("feed.csv", "1,2,,,\n2,3,,,\n3,4,,,\n")
    write_file("cast/restart.json", bookmark_before_copies)
    expect shows_all(launch(), ["4.0 dbar", "1 kept"])
  })
}
