// A hotel at one moment: all that the planner is told.
import json { Json }
import ./clock { Time }
import ./rules

// A plan is for one day, so nothing in it takes longer than that.
pub type Minutes = Int where 0 <= it <= 24 * 60
pub type TaskMinutes = Int where 1 <= it <= 24 * 60
pub type Floor = i32
pub type Name = Text where not it.is_blank(), "can't be blank"

pub data Hotel {
  now: Time,
  rooms: List<Room>,
  parties: List<Party> = [],
  attendants: List<Attendant> = [],
  policy: Policy = Policy {},
}

pub Hotel is Json

pub data Room {
  number: Name,
  floor: Floor,
  state: RoomState,
  features: List<Text> = [],
  cleaning_minutes: TaskMinutes = 30,
}

pub type RoomState =
  | ready            // cleaned and inspected, and taken to have been inspected now
  | inspected(Time)  // cleaned and inspected, and ready since this time
  | cleaned(Time)    // finished at this time, and not yet inspected
  | dirty            // empty, though an attendant may be in it
  | departing(Time)  // occupied until this time
  | unavailable      // occupied tonight, or out of order

pub data Party {
  name: Name,
  arrival: Time,  // when they came, or when they're expected
  is_here: Bool = false,
  is_vip: Bool = false,  // goes to the front of the queue, once they're here
  promised: Time? = none,
  needs: List<Text> = [],  // features that their room must have
  room: Name? = none,      // the only room that will do
}

pub data Attendant {
  name: Name,
  floor: Floor,
  work_minutes_left: Minutes,  // until their workload limit, counting the room that they're in
  floor_changes_left: Size = 2,
  unfinished: Unfinished? = none,
  list: List<Name> = [],     // the rooms that they expect to clean next, in order
  starts: Time? = none,      // when they come on duty, or are back from the break that they're on
  ends: Time? = none,        // when they go home
  breaks: List<Break> = [],  // those that are still to be taken, in order
}

// A break has to begin between these times, inclusive. Without `latest`, it's fixed.
pub data Break { minutes: TaskMinutes, earliest: Time, latest: Time? = none }

pub fn Break.begins_by(self) -> Int { Int(@latest else @earliest) }

// The room that an attendant is in.
pub data Unfinished { room: Name, minutes_left: TaskMinutes }

pub data Policy {
  inspection_minutes: TaskMinutes = 10,
  floor_change_minutes: Minutes = 5,
  overstay_minutes: TaskMinutes = 30,  // the least that a guest who should have left will stay on
  redirect_minutes: Minutes = 20,      // the waiting that has to be saved to redirect an attendant
}

// A way in which a Hotel contradicts itself.
pub type Problem =
  | duplicate_room(Text)
  | duplicate_party(Text)
  | duplicate_attendant(Text)
  | unknown_room(Text)
  | listed_twice(Text)
  | cleaned_in_future(Text)
  | inspected_in_future(Text)
  | here_before_arrival(Text)
  | unfinished_not_dirty(Text)
  | on_wrong_floor(Text)
  | ends_before_start(Text)
  | unfinished_before_start(Text)
  | break_latest_too_soon(Text)
  | breaks_overlap(Text)
  | break_past_end(Text)

pub Problem is Shown {
  fn text(self) -> Text {
    match self {
      :duplicate_room(number) => "there are two rooms numbered {number}"
      :duplicate_party(name) => "there are two parties named {name}"
      :duplicate_attendant(name) => "there are two attendants named {name}"
      :unknown_room(number) => "there's no room {number}"
      :listed_twice(number) => "room {number} is given to attendants twice"
      :cleaned_in_future(number) => "room {number} was cleaned at a time that hasn't come"
      :inspected_in_future(number) => "room {number} was inspected at a time that hasn't come"
      :here_before_arrival(name) => "{name} is here, but arrives later"
      :unfinished_not_dirty(number) => "room {number} is unfinished, so it has to be dirty"
      :on_wrong_floor(name) => "{name} isn't on the floor of their unfinished room"
      :ends_before_start(name) => "{name}'s shift ends before it starts"
      :unfinished_before_start(name) => "{name} has an unfinished room, but starts later"
      :break_latest_too_soon(name) => "{name} has a break whose latest is before its earliest"
      :breaks_overlap(name) => "{name} has a break that could run into the next one"
      :break_past_end(name) => "{name} has a break that could run past the end of the shift"
    }
  }
}

// Returns the position in `rooms` of the room with this number.
pub fn Hotel.find_room(self, number: Str) -> Size? {
  @rooms.find_where(room => room.number == number)
}

// Fails with the first Problem that the hotel has.
pub fn Hotel.validate(self) fails Problem {
  claim succeeds == rules.is_consistent(self)

  if first_repeat(@rooms.map(room => room.number)) is some(number) {
    fail Problem.duplicate_room(number)
  }

  if first_repeat(@parties.map(party => party.name)) is some(name) {
    fail Problem.duplicate_party(name)
  }

  if first_repeat(@attendants.map(attendant => attendant.name)) is some(name) {
    fail Problem.duplicate_attendant(name)
  }

  for room in @rooms {
    if room.state is :cleaned(at) and at > @now { fail Problem.cleaned_in_future(room.number) }
    if room.state is :inspected(at) and at > @now { fail Problem.inspected_in_future(room.number) }
  }

  for party in @parties {
    if party.is_here and party.arrival > @now { fail Problem.here_before_arrival(party.name) }
    if party.room is some(number) { _ = @known_room(number) }
  }

  @validate_lists()
  for attendant in @attendants {
    attendant.validate_shift(@now)
    attendant.validate_breaks()
  }
}

fn Attendant.validate_shift(self, now: Time) {
  claim succeeds == rules.has_consistent_shift(self, now)

  starts = @starts else return
  if @ends is some(ends) and ends < starts { fail Problem.ends_before_start(@name) }
  if @unfinished is not none and starts > now { fail Problem.unfinished_before_start(@name) }
}

fn Attendant.validate_breaks(self) {
  claim succeeds == rules.has_consistent_breaks(self)

  for index, one in @breaks {
    if one.begins_by() < Int(one.earliest) { fail Problem.break_latest_too_soon(@name) }
    over_by = one.begins_by() + one.minutes
    if @breaks.get(index + 1) is some(next) and over_by > Int(next.earliest) {
      fail Problem.breaks_overlap(@name)
    }

    if @ends is some(ends) and over_by > Int(ends) { fail Problem.break_past_end(@name) }
  }
}

fn Hotel.validate_lists(self) {
  claim succeeds == rules.has_consistent_lists(self)

  var listed = List<Name>()
  for attendant in @attendants {
    if attendant.unfinished is some(unfinished) {
      room = @rooms[@known_room(unfinished.room)]
      if room.state is not :dirty { fail Problem.unfinished_not_dirty(room.number) }
      if room.floor != attendant.floor { fail Problem.on_wrong_floor(attendant.name) }
      listed.push(room.number)
    }

    for number in attendant.list { _ = @known_room(number) }
    listed.extend(attendant.list)
  }

  if first_repeat(listed) is some(number) { fail Problem.listed_twice(number) }
}

fn Hotel.known_room(self, number: Str) -> Size {
  @find_room(number) else fail Problem.unknown_room(number)
}

fn first_repeat(names: [Name]) -> Text? {
  claim (result is none) == names.all_distinct(name => name)

  var seen = Set<Text>()
  for index, name in names {
    invariant every one in seen { names[..index].has(one) }

    if seen.has(name) { return name }
    seen.add(name)
  }

  none
}
