// The proofs end at the Plan, so these check that the desk and the attendants are told the same.
import ./fixtures { crowded_hotel }
import ./model
import ./planner

fn hh_mm(minutes: Int) -> Text { "{(minutes / 60).zero_pad(2)}:{(minutes % 60).zero_pad(2)}" }

fn desk_line(hotel: Hotel, party: Party, answer: Answer) -> Text {
  name = if party.is_vip { "{party.name} (VIP)" } else { "{party.name}" }
  who = "{name} {if party.is_here { "here" } else { "due" }} {hh_mm(Int(party.arrival))}"
  promise = if party.promised is some(time) { " promised {hh_mm(Int(time))}, " } else { "" }
  :placed(stay) = answer else {
    reason = if answer is :none_left { "no room left" } else { "no room suits" }
    return "{who} - {reason}{promise}{if promise.is_empty() { "" } else { "BROKEN" }}"
  }

  room = hotel.rooms[stay.room]
  wait = stay.ready_at - Int(max(party.arrival, hotel.now))
  news = match (room.state, party.is_here) {
    (:ready | :inspected(_), true) => "give the key"
    (:ready | :inspected(_), false) => "ready, hold it"
    else => "ready {hh_mm(stay.ready_at)}, {if wait > 0 { "wait {wait} min" } else { "no wait" }}"
  }

  due = model.due(hotel, party) else return "{who} {room.number} {news}"
  fate = if model.is_kept(hotel, party, answer) {
    "kept"
  } else {
    "LATE by {stay.ready_at - due} min"
  }

  "{who} {room.number} {news}{promise}{fate}"
}

fn round_lines(
  hotel: Hotel,
  attendant: Attendant,
  round: Round,
  is_redirected: Bool,
) -> List<Text> {
  mark = if is_redirected { ", REDIRECTED" } else { "" }
  var lines: List<Text> = [
    "",
    "{attendant.name}: {round.work_minutes} of {attendant.work_minutes_left} min{mark}",
  ]
  if attendant.unfinished is some(unfinished) {
    lines.push("12:00-{hh_mm(12 * 60 + unfinished.minutes_left)} {unfinished.room} finish first")
  }

  floors = [attendant.floor] + round.stops.map(stop => hotel.rooms[stop.room].floor)
  for index, stop in round.stops {
    note = if floors[index + 1] == floors[index] { "" } else { " go to floor {floors[index + 1]}" }
    lines.push("{hh_mm(stop.start)}-{hh_mm(stop.finish)} {hotel.rooms[stop.room].number}{note}")
  }

  for rest in round.breaks {
    lines.push(
      "{hh_mm(rest.start)}-{hh_mm(rest.finish)} break{if rest.is_late { " LATE" } else { "" }}"
    )
  }

  // Each row begins with its time.
  lines[2..].sort()
  lines
}

test "every line that's printed says what the plan does" {
  (has_past_promises, has_breaks) = each((false, false), (true, false), (true, true))
  has_vips = each(false, true)
  for seed in 0..500 {
    var hotel = crowded_hotel(seed, 10, 8, 3)
    if has_past_promises { hotel = fixtures.with_past_promises(seed, hotel) }
    if has_breaks { hotel = fixtures.with_breaks(seed, hotel) }
    if has_vips { hotel = fixtures.with_vips(seed, hotel) }
    made = planner.plan(hotel)
    var lines: List<Text> = ["Desk at 12:00"]
    for index, party in hotel.parties { lines.push(desk_line(hotel, party, made.answers[index])) }

    for index, attendant in hotel.attendants {
      lines += round_lines(hotel, attendant, made.rounds[index], made.redirected[index])
    }

    dirty = made.left_dirty.map(room => hotel.rooms[room].number).join(", ")
    if not dirty.is_empty() { lines += ["", "Left dirty: {dirty}"] }
    expect render(hotel, made).lines().map(line => line.words().list().join(" ")) == lines
  }
}
