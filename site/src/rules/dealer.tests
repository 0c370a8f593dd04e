import ./fixtures { day }

fn learned_from(delays: [Int]) -> (Int, Int) {
  learned = learn(delays.map(delay => Refill { booked: day(0), delivered: day(delay) }), 4)
  (learned.usual, learned.slowest)
}

expect learned_from([]) == (4, 4)
expect learned_from([1, 1]) == (1, 4)
expect learned_from([1, 1, 2]) == (1, 2)
expect learned_from([9, 2, 3]) == (3, 9)
expect learned_from([20, 2, 3, 2, 3, 5, 2]) == (3, 5)

fn quickest_of(delays: [Int]) -> Int {
  learn(delays.map(delay => Refill { booked: day(0), delivered: day(delay) }), 4).quickest
}

expect quickest_of([]) == 0
expect quickest_of([9]) == 9
expect quickest_of([1, 3, 2, 3, 5, 4, 3]) == 2
