import ./archive { Bookmark }
import ./cast { Restart }
import ./feed { Cut }

// There are few, so that one is often asked for again.
type Version = Int where 0 <= it <= 2

// A save that fails may have written some of its files.
type Step = ask(Version) | begin | succeed | give_up

fn progress_at(version: Version) -> Progress {
  :descent(Bookmark { restart: Restart { count: version, believed: none }, cut: Cut {} })
}

fn expect_no_false_comfort(steps: [Step]) {
  var ledger = Ledger.new()
  var asked: Progress? = none, writing: Progress? = none, on_disk: Progress? = none
  for step in steps {
    match step {
      :ask(version) => {
        asked = progress_at(version)
        ledger.ask(progress_at(version))
      }
      :begin => if writing is none { writing = ledger.begin() }
      :succeed => if writing.take() is some(written) {
        ledger.succeed(written)
        on_disk = written
      }
      :give_up => if writing.take() is not none {
        ledger.give_up("the disk is full")
        on_disk = none
      }
    }

    latest = asked else continue
    if ledger.status() is :saved or ledger.has_saved(latest) {
      expect on_disk == latest and writing is none and ledger.is_idle()
    }
  }
}

test "the latest record counts as saved only while the folder has it" (steps: List<Step>) {
  expect_no_false_comfort(steps)
}

test "a record that was saved before has to be saved again if another may have overwritten it" {
  between: List<List<Step>> = [[], [:begin], [:begin, :give_up]]
  expect_no_false_comfort(
    [Step.ask(0), :begin, :succeed, :ask(1)] + each(between) + [Step.ask(0), :begin, :succeed]
  )
}
