import json

const sample: Str = embed "../test/small.json"

fn read_changed(from: Str, to: Str) -> Hotel { json.decode_strict<Hotel>(sample.replace(from, to)) }

test "a hotel is read from JSON" {
  hotel = json.decode_strict<Hotel>(sample)
  hotel.validate()
  expect hotel.rooms[1].state == :departing(Time(13 * 60))
  expect hotel.parties[1].promised == Time(14 * 60)
  expect hotel.find_room("201") == 2 and hotel.find_room("999") is none
}

test "a value that's out of range is refused as it's read" {
  expect read_changed("12:00", "noon") fails json.Error { path: "now", .. }
  expect read_changed(": 25", ": 0") fails json.Error { path: "rooms[0].cleaning_minutes", .. }
  expect read_changed("Ito", " ") fails json.Error { path: "parties[0].name", .. }
}

test "a hotel that contradicts itself is refused" {
  expect read_changed(`"number": "201"`, `"number": "101"`).validate() fails :duplicate_room("101")
  expect read_changed("Roy", "Ito").validate() fails :duplicate_party("Ito")
  expect read_changed("Ben", "Ana").validate() fails :duplicate_attendant("Ana")
  expect read_changed(`"room": "201"`, `"room": "9"`).validate() fails :unknown_room("9")
  expect read_changed(`"room": "101"`, `"room": "9"`).validate() fails :unknown_room("9")
  expect read_changed(`["102"]`, `["9"]`).validate() fails :unknown_room("9")
  expect read_changed(`["102"]`, `["101"]`).validate() fails :listed_twice("101")
  expect read_changed("60}", `60, "list": ["102"]}`).validate() fails :listed_twice("102")
  expect read_changed("11:55", "12:01").validate() fails :cleaned_in_future("201")
  expect read_changed(`"cleaned": "11:55"`, `"inspected": "12:01"`)
    .validate() fails :inspected_in_future("201")
  expect read_changed("11:30", "12:01").validate() fails :here_before_arrival("Ito")
  expect read_changed("dirty", "ready").validate() fails :unfinished_not_dirty("101")
  expect read_changed(`"Ana", "floor": 1`, `"Ana", "floor": 2`).validate() fails :on_wrong_floor(
    "Ana"
  )
}

// Ana is in a room, and Ben isn't.
fn validate_with(name: Str, fields: Str) {
  read_changed(`"name": "` + name + `",`, `"name": "` + name + `", ` + fields + ",").validate()
}

test "a shift can't end before it starts, though it may be empty or over" {
  expect validate_with("Ben", `"starts": "13:00", "ends": "12:59"`) fails :ends_before_start("Ben")
  expect validate_with("Ben", `"starts": "09:00", "ends": "08:00"`) fails :ends_before_start("Ben")
  validate_with("Ben", `"starts": "13:00", "ends": "13:00"`)
  validate_with("Ana", `"starts": "08:00", "ends": "11:00"`)
  validate_with("Ana", `"ends": "11:00"`)
}

test "an attendant who is in a room has started" {
  expect validate_with("Ana", `"starts": "12:01"`) fails :unfinished_before_start("Ana")
  validate_with("Ana", `"starts": "12:00"`)
}

fn validate_breaks(breaks: Str) {
  validate_with("Ben", `"ends": "16:00", "breaks": [` + breaks + "]")
}

test "a break has a time when it may begin" {
  expect validate_breaks(
    `{"minutes": 30, "earliest": "12:30", "latest": "12:29"}`
  ) fails :break_latest_too_soon("Ben")
  validate_breaks(`{"minutes": 30, "earliest": "12:30", "latest": "12:30"}`)
}

test "a break that begins at its latest is over in time for the next, and for the end" {
  lunch = each(
    `{"minutes": 30, "earliest": "12:00", "latest": "13:00"}, `,
    `{"minutes": 30, "earliest": "13:00"}, `,
  )

  validate_breaks(lunch + `{"minutes": 150, "earliest": "13:30"}`)
  expect validate_breaks(lunch + `{"minutes": 15, "earliest": "13:29"}`) fails :breaks_overlap(
    "Ben"
  )
  expect validate_breaks(lunch + `{"minutes": 15, "earliest": "10:00"}`) fails :breaks_overlap(
    "Ben"
  )
  expect validate_breaks(
    lunch + `{"minutes": 15, "earliest": "15:00", "latest": "15:46"}`
  ) fails :break_past_end("Ben")
}

test "a break lasts from a minute to a day" {
  validate_with("Ben", `"breaks": [{"earliest": "12:00", "minutes": ` + each("1", "1440") + "}]")
  expect validate_breaks(
    `{"earliest": "12:00", "minutes": ` + each("0", "1441") + "}"
  ) fails json.Error { path: "attendants[1].breaks[0].minutes", .. }
}
