// Writes a plan as text, for the desk and for each attendant.
import printf
import unicode
import ./clock
import ./hotel { Attendant, Hotel, Party }
import ./planner { Answer, Placement, Plan }
import ./rounds { Round }

pub fn render(hotel: Hotel, plan: Plan) -> Text {
  var rows = List<List<Text>>()
  for index, party in hotel.parties { rows.push(desk_row(hotel, party, plan.answers[index])) }

  var text = section("Desk at {hotel.now}", rows)
  for index, attendant in hotel.attendants {
    text += "\n" + round_section(hotel, attendant, plan.rounds[index], plan.redirected[index])
  }

  if not plan.left_dirty.is_empty() {
    numbers = plan.left_dirty.map(room => hotel.rooms[room].number).join(", ")
    text += "\n" + section("Left dirty: {numbers}", [])
  }

  text
}

fn section(title: Str, rows: [List<Text>]) -> Text {
  var text = "{printf.replace_control_chars(title)}\n"
  for line in unicode.format_table(rows, []).lines() { text.add("  {line.trim_end()}\n") }
  text
}

fn desk_row(hotel: Hotel, party: Party, answer: Answer) -> List<Text> {
  name = "{party.name}{if party.is_vip { " (VIP)" } else { "" }}"
  var row: List<Text> = [name, "{if party.is_here { "here" } else { "due" }} {party.arrival}"]
  match answer {
    :placed(placement) => row.append([hotel.rooms[placement.room].number, status(hotel, placement)])
    :none_left => row.append(["-", "no room left"])
    :none_suits => row.append(["-", "no room suits"])
  }

  if party.promised is some(time) { row.push("promised {time}, {promise_status(answer)}") }
  row
}

fn status(hotel: Hotel, placement: Placement) -> Text {
  if placement.gets_key { return "give the key" }
  if placement.ready_at == Int(hotel.now) { return "ready, hold it" }
  wait = if placement.wait_minutes == 0 { "no wait" } else { "wait {placement.wait_minutes} min" }
  "ready {clock.format(placement.ready_at)}, {wait}"
}

fn promise_status(answer: Answer) -> Text {
  :placed(placement) = answer else return "BROKEN"
  if placement.late_minutes == 0 { "kept" } else { "LATE by {placement.late_minutes} min" }
}

// A line of an attendant's round.
data Row { start: Int, finish: Int, what: Text, note: Text }

fn round_section(hotel: Hotel, attendant: Attendant, round: Round, is_redirected: Bool) -> Text {
  var rows = List<Row>()
  if attendant.unfinished is some(unfinished) {
    finish = Int(hotel.now) + unfinished.minutes_left
    rows.push(Row { start: Int(hotel.now), finish, what: unfinished.room, note: "finish first" })
  }

  var floor = attendant.floor
  for stop in round.stops {
    room = hotel.rooms[stop.room]
    note = if room.floor == floor { "" } else { "go to floor {room.floor}" }
    rows.push(Row { start: stop.start, finish: stop.finish, what: room.number, note })
    floor = room.floor
  }

  for rest in round.breaks {
    note = if rest.is_late { "LATE" } else { "" }
    rows.push(Row { start: rest.start, finish: rest.finish, what: "break", note })
  }

  rows.sort_by(row => row.start)
  title = "{attendant.name}: {round.work_minutes} of {attendant.work_minutes_left} min"
  section(if is_redirected { "{title}, REDIRECTED" } else { title }, rows.map(cells))
}

fn cells(row: Row) -> List<Text> {
  ["{clock.format(row.start)}-{clock.format(row.finish)}", row.what, row.note]
}
