import ./helpers { Pans, random_boards }

test "a minute is a wash, then each bump, and then a pan settling" {
  beats = of_order([2, 3, 1])
  expect beats.map(beat => beat.event) == [
    :opening,
    :washing(2),
    :settles(2, Slot { shelf: 0, place: 0 }),
    :washing(3),
    :settles(3, Slot { shelf: 0, place: 1 }),
    :washing(1),
    :bumps(1, 2, Slot { shelf: 0, place: 0 }),
    :settles(2, Slot { shelf: 1, place: 0 }),
  ]
  expect beats.map(beat => beat.minutes_done()) == [0, 0, 1, 1, 2, 2, 2, 3]
  expect [0, 1, 2, 3].map(minute => end_of_minute(beats, minute)) == [0, 2, 4, 7]
  expect beats[6].whereabouts(2) == :falling(Slot { shelf: 0, place: 0 })
}

test "the film ends on the finished board, and shows every washed pan in every beat" (
  pans: Pans,
  seed: Int,
) {
  (whole, _) = random_boards(pans, seed)
  order = whole.opening()
  beats = of_order(order)
  last = beats[beats.size - 1]
  expect last.rack.flatten() == whole.rack.filter_map(it => it)
  expect last.log.flatten() == whole.log.filter_map(it => it)
  for beat in beats {
    for index, pan in order {
      expect (beat.whereabouts(pan) == :dirty) == (index >= beat.minute)
    }
  }
}
