import ./cast { Call, Cast }
import ./plan
import ./space_timing { Press }

test "an operator who follows the calls fills every bottle but the reserve within its band" {
  var practice = Practice.new(App.new(Cast.new(plan.example)), each(1, 2))
  practice.pace = max_pace
  for _ in 0..170 { practice.scan(0s) }
  practice.app.ask_to_ascend()
  practice.app.answer(true)
  descent = copy practice.app.cast.profile

  for second in 0..400 {
    practice.scan(1s * second)
    if practice.app.cast.call(true) == Call.ready {
      practice.app.press_space(Press { used_at: 1s * second })
    }
  }

  ascent = practice.app.schedule()
  expect ascent.outcomes.size == 10
    and ascent.spares() == 2
    and practice.app.cast.profile == descent
  for index, stop in ascent.stops {
    expect ascent.outcomes[index] is :settled(sample)
      and (sample.pressure.units - stop.depth * 1000).abs() <= 2000
  }
}
