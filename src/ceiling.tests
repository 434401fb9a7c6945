import ./goals { Goal }
import ./fixtures { at_noon, attendant, crowded_hotel, promised, room, waiting }
import ./model

test "a draft falls short if it houses nobody, or gives a promised room to an early guest" {
  day = Day(at_noon([room("101", :ready)], [waiting("early", "11:00"), promised("later", "13:00")]))
  best = Draft(day, Goal.promises(day), [])
  expect reaches(day, best, best.schedule)

  held: List<Offer?> = [each(none, best.matching.held[1]), none]
  worse = Draft { ..best, matching: day.demand.adopt([0, 1], held, best.schedule.ready_at) }
  expect not reaches(day, worse, worse.schedule)
}

test "a draft falls short if it leaves a room dirty that the standing list had in time" {
  day = Day(
    at_noon([room("101", :dirty)], [promised("later", "13:00")], [attendant("Ana", 1, ["101"])])
  )
  idle = Draft(day, Goal.promises(day), [[]])
  expect reaches(day, idle, idle.schedule) and not reaches(day, idle, day.standing_schedule())
}

test "the ceiling is exactly what the best sharing keeps, so the check lets every such plan pass" {
  has_past_promises = each(false, true)
  for seed in 0..500 {
    var hotel = crowded_hotel(seed, 5 + seed % 40, 5 + seed % 37, seed % 5)
    if has_past_promises { hotel = fixtures.with_past_promises(seed, hotel) }
    day = Day(hotel)
    schedule = day.standing_schedule()
    parties = contest.contenders(day.demand, day.demand.serve_promises(schedule.ready_at))
    expect ceiling(hotel, schedule, parties) == model.most_kept(hotel, day.standing)
  }
}
