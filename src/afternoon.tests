// Plays out an afternoon: every five minutes the hotel plans again, and does what the plan says.
import ./clock { Time }
import ./fixtures { random_hotel, with_breaks }
import ./hotel { Attendant, Hotel, Minutes, Name, TaskMinutes, Unfinished }
import ./planner { Plan, plan }
import ./rounds { Round }

const step = 5

// A hotel in which everything happens on a step, and exactly when it's expected to.
fn punctual_hotel(seed: Int) -> Hotel {
  var hotel = random_hotel(seed, 12, 8, 3)
  for edit room in hotel.rooms {
    if room.state is :departing(at) and at <= hotel.now { room.state = :dirty }
    if room.state is :cleaned(_) { room.state = :cleaned(hotel.now) }
  }

  for edit party in hotel.parties {
    party.promised = party.promised.map(time => max(time, party.arrival))
    party.is_here = party.arrival <= hotel.now
  }

  for edit attendant in hotel.attendants {
    if edit attendant.unfinished is some(unfinished) {
      unfinished.minutes_left = TaskMinutes(unfinished.minutes_left.round_up(step))
      attendant.work_minutes_left = max(attendant.work_minutes_left, unfinished.minutes_left)
    }
  }

  hotel
}

// Returns how many of the parties that were given keys had a promise, and got them in time.
fn hand_out_keys(edit hotel: Hotel, made: Plan) -> Int {
  var kept = 0
  for index, answer in reverse made.answers {
    :placed(placement) = answer else continue
    if not placement.gets_key { continue }
    expect replace(edit hotel.rooms[placement.room].state, :unavailable) == :ready
    if hotel.parties.remove(index).promised is some(time) and hotel.now <= time { kept += 1 }
  }

  kept
}

// Begins a break if it's time to, as README.md says to. Returns whether the attendant is off duty,
// or is waiting for a break that comes before their next room.
fn rest_if_due(edit attendant: Attendant, round: Round, now: Time) -> Bool {
  if round.breaks.first() is some(rest) {
    if rest.start == Int(now) {
      expect attendant.unfinished is none
      _ = attendant.breaks.remove(0)
      attendant.starts = Time(rest.finish)
      attendant.ends = attendant.ends.map(ends => max(ends, Time(rest.finish)))
    }

    if round.stops.all(stop => rest.start < stop.start) { return true }
  }

  (attendant.starts else now) > now
}

// Limits that went below zero would panic here, since their types don't allow it.
fn work_one_step(edit hotel: Hotel, made: Plan) {
  later = Time(Int(hotel.now) + step)
  for index, edit attendant in hotel.attendants {
    stops = made.rounds[index].stops
    attendant.list = stops.map(stop => hotel.rooms[stop.room].number)
    is_resting = rest_if_due(edit attendant, made.rounds[index], hotel.now)
    if attendant.unfinished is none and not is_resting and stops.first() is some(stop) {
      room = hotel.rooms[stop.room]
      if room.floor != attendant.floor {
        attendant.floor = room.floor
        attendant.floor_changes_left -= 1
        attendant.work_minutes_left -= step
      } else if stop.start == Int(hotel.now) {
        expect room.state == :dirty
        attendant.unfinished = Unfinished {
          room: attendant.list.remove(0),
          minutes_left: room.cleaning_minutes,
        }
      }
    }

    unfinished = attendant.unfinished.take() else continue
    attendant.work_minutes_left -= step
    if unfinished.minutes_left > step {
      attendant.unfinished = Unfinished {
        ..unfinished,
        minutes_left: unfinished.minutes_left - step,
      }
    } else {
      done =
        hotel.rooms.find_where(room => room.number == unfinished.room) else panic("it's a room")
      hotel.rooms[done].state = :cleaned(later)
    }
  }
}

fn advance_clock(edit hotel: Hotel) {
  hotel.now = Time(Int(hotel.now) + step)
  for edit party in hotel.parties { party.is_here = party.arrival <= hotel.now }
  for edit room in hotel.rooms {
    if room.state == :departing(hotel.now) { room.state = :dirty }
    if room.state is :cleaned(at) and Int(at) + hotel.policy.inspection_minutes <= Int(hotel.now) {
      room.state = :ready
    }
  }
}

fn promises_on_course(hotel: Hotel, made: Plan) -> Int {
  var count = 0
  for index, party in hotel.parties {
    promise = party.promised else continue
    if made.answers[index] is :placed(placement) and placement.ready_at <= Int(promise) {
      count += 1
    }
  }

  count
}

fn late_breaks(made: Plan) -> Int {
  made.rounds.sum(round => round.breaks.count(rest => rest.is_late))
}

fn check_afternoon(take hotel: Hotel) {
  var kept = 0, forecast = 0, late = late_breaks(plan(hotel))
  while hotel.now <= Time(15 * 60) {
    made = plan(hotel)
    expect late_breaks(made) <= replace(edit late, late_breaks(made))
    forecast = max(forecast, kept + promises_on_course(hotel, made))
    kept += hand_out_keys(edit hotel, made)
    work_one_step(edit hotel, made)
    advance_clock(edit hotel)
  }

  expect kept == forecast
}

test "when all goes to plan, as many promises are kept as the desk was ever told" {
  set_time_limit(120s)
  for seed in 0..200 { check_afternoon(punctual_hotel(seed)) }
}

test "over an afternoon with shifts and breaks, promises are kept as told and no break becomes late" {
  set_time_limit(120s)
  for seed in 0..400 {
    var hotel = with_breaks(seed, punctual_hotel(seed))
    hotel.policy.floor_change_minutes = step
    check_afternoon(hotel)
  }
}

test "over an afternoon with VIPs, as many promises are kept as the desk was ever told" {
  set_time_limit(120s)
  for seed in 0..200 {
    check_afternoon(fixtures.with_vips(seed, punctual_hotel(seed)))
  }
}
