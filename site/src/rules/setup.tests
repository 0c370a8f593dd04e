import ./fixtures { day }
import ./kitchen

test "a spare stays a spare, whether it came before the changeover, with it or after" {
  spare_arrived = day(each(-3, 0, 3))
  answers = Answers { connected: day(0), spare_arrived, last_booked: none, settings: Settings {} }
  home = kitchen.replay(first_diary(answers).log)
  expect home.cylinders == [:connected(day(0)), :full(spare_arrived)]
}
