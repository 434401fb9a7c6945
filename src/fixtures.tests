// Short ways to write hotels in tests. It's noon in all of them.
import random { Rng }
import ./clock { Time }
import ./hotel {
  Attendant, Break, Floor, Hotel, Minutes, Party, Room, RoomState, TaskMinutes, Unfinished,
}
import ./planner
import ./report

// Plans the hotel, and returns what the command would print.
pub fn printed(hotel: Hotel) -> Text { report.render(hotel, planner.plan(hotel)).trim_end() }

pub fn time(text: Str) -> Time { clock.parse(text) else panic("a test has a bad time") }

pub fn minute(text: Str) -> Int { Int(time(text)) }

pub fn at_noon(
  take rooms: List<Room>,
  take parties: List<Party> = [],
  take attendants: List<Attendant> = [],
) -> Hotel {
  Hotel { now: time("12:00"), rooms, parties, attendants }
}

// The first digit of the number is the floor.
pub fn room(
  number: Str,
  state: RoomState,
  take features: List<Text> = [],
  minutes: TaskMinutes = 30,
) -> Room {
  Room { number, floor: Floor(number[0] - '0'), state, features, cleaning_minutes: minutes }
}

pub fn attendant(
  name: Str,
  floor: Floor,
  take list: List<Text> = [],
  left: Minutes = 240,
) -> Attendant {
  Attendant { name, floor, work_minutes_left: left, list: list.map(number => hotel.Name(number)) }
}

pub fn pause(minutes: TaskMinutes, earliest: Str, latest: Str? = none) -> Break {
  Break { minutes, earliest: time(earliest), latest: latest.map(text => time(text)) }
}

pub fn waiting(name: Str, since: Str, take needs: List<Text> = []) -> Party {
  Party { name, arrival: time(since), is_here: true, needs }
}

pub fn expected(name: Str, at: Str, take needs: List<Text> = []) -> Party {
  Party { name, arrival: time(at), needs }
}

pub fn promised(name: Str, at: Str, take needs: List<Text> = []) -> Party {
  Party { name, arrival: time(at), promised: time(at), needs }
}

// A guest who's here, and has a promise.
pub fn came(name: Str, at: Str, promise: Str, take needs: List<Text> = []) -> Party {
  Party { ..waiting(name, at, needs), promised: time(promise) }
}

pub fn vip(take party: Party) -> Party { Party { ..party, is_vip: true } }

// A busy hotel with a little of everything. Times are on a coarse grid, so that ties are common.
pub fn random_hotel(seed: Int, room_count: Int, party_count: Int, attendant_count: Int) -> Hotel {
  var rng = random.new(seed), hotel = at_noon([])
  for index in 0..room_count {
    hotel.rooms.push(Room {
      number: "{index}",
      floor: Floor(rng.below(3 + room_count / 20)),
      state: random_state(edit rng),
      features: random_features(edit rng, 0.5),
      cleaning_minutes: TaskMinutes(10 * rng.between(1, 4)),
    })
  }

  for index in 0..party_count {
    is_here = rng.chance(0.5)
    hotel.parties.push(Party {
      name: "party {index}",
      arrival: if is_here { near_noon(edit rng, -60, 0) } else { near_noon(edit rng, -10, 120) },
      is_here,
      promised: if rng.chance(0.5) { near_noon(edit rng, -10, 120) } else { none },
      needs: random_features(edit rng, 0.25),
      room: if rng.chance(0.1) { hotel.rooms[rng.below(room_count)].number } else { none },
    })
  }

  var unlisted = copy hotel.rooms
  rng.shuffle(edit unlisted)
  for index in 0..attendant_count {
    hotel.attendants.push(random_attendant(edit rng, "attendant {index}", edit unlisted))
  }

  hotel
}

// A hotel where most parties have promises, and so soon that they compete.
pub fn crowded_hotel(seed: Int, room_count: Int, party_count: Int, attendant_count: Int) -> Hotel {
  var rng = random.new(~seed), hotel = random_hotel(seed, room_count, party_count, attendant_count)
  for edit party in hotel.parties {
    party.promised = if rng.chance(0.7) { near_noon(edit rng, -20, 60) } else { none }
  }

  hotel
}

// A hotel in which the promises need every dirty room, and the attendants have little time to
// spare.
pub fn rushed_hotel(seed: Int, dirty_count: Int, attendant_count: Int) -> Hotel {
  var rng = random.new(seed), hotel = at_noon([])
  for index in 0..attendant_count {
    var made =
      attendant("attendant {index}", Floor(rng.below(2)), left: Minutes(15 * rng.between(2, 8)))
    made.floor_changes_left = Size(rng.below(3))
    hotel.attendants.push(made)
  }

  for index in 0..dirty_count + rng.below(2) {
    hotel.rooms.push(Room {
      number: "{index}",
      floor: Floor(rng.below(2)),
      state: if index == dirty_count {
        :ready
      } else if rng.chance(0.3) {
        :departing(near_noon(edit rng, 10, 60))
      } else {
        :dirty
      },
      features: random_features(edit rng, 0.5),
      cleaning_minutes: TaskMinutes(15 * rng.between(1, 3)),
    })

    needs = hotel.rooms[index].features.filter(_ => rng.chance(0.5))
    hotel.parties.push(promised("party {index}", "{near_noon(edit rng, 30, 120)}", needs))
    if rng.chance(0.7) {
      hotel.attendants[rng.below(attendant_count)].list.push("{index}")
    }
  }

  hotel
}

// A rushed hotel in which some of the promises are missed anyway, and some parties have none.
pub fn mixed_rushed_hotel(seed: Int, dirty_count: Int, attendant_count: Int) -> Hotel {
  var rng = random.new(~seed), hotel = rushed_hotel(seed, dirty_count, attendant_count)
  for edit party in hotel.parties {
    if rng.chance(0.6) {
      party.promised = if rng.chance(0.3) { hotel.now } else { none }
    }
  }

  hotel
}

// A hotel with a full lobby, few clean rooms and an attendant for every seven. Most guests who have
// promises are early.
pub fn full_lobby_hotel(seed: Int, room_count: Int) -> Hotel {
  var rng = random.new(seed ^ 0x54a2), hotel = at_noon([])
  floors = 3 + room_count / 15
  for index in 0..room_count {
    hotel.rooms.push(Room {
      number: "{index}",
      floor: Floor(rng.below(floors)),
      state: match rng.below(10) {
        0 => :ready
        1..=2 => :departing(near_noon(edit rng, 10, 120))
        else => :dirty
      },
      features: random_features(edit rng, 0.3),
      cleaning_minutes: TaskMinutes(5 * rng.between(3, 9)),
    })
  }

  promise_chance = [0.2, 0.6, 1.0][rng.below(3)]
  for index, one in hotel.rooms[..rng.between(room_count / 2, room_count)] {
    is_here = rng.chance(0.6)
    hotel.parties.push(Party {
      name: "party {index}",
      arrival: Time(12 * 60 + if is_here { -rng.below(60) } else { 5 * rng.below(25) }),
      is_here,
      promised: if rng.chance(promise_chance) { near_noon(edit rng, -30, 150) } else { none },
      needs: one.features.filter(_ => rng.chance(0.3)),
      room: if rng.chance(0.05) { one.number } else { none },
    })
  }

  var unlisted = copy hotel.rooms
  rng.shuffle(edit unlisted)
  for index in 0..1 + room_count / 7 {
    var made = attendant(
      "attendant {index}",
      Floor(rng.below(floors)),
      left: Minutes(30 * rng.between(3, 8)),
    )
    for _ in 0..rng.below(4) { made.list.push((unlisted.pop() else break).number) }
    hotel.attendants.push(made)
  }

  hotel
}

// Gives most ready rooms a time, and has about half of the promises fall due before now, so that
// some of those rooms keep them and others don't.
pub fn with_past_promises(seed: Int, take hotel: Hotel) -> Hotel {
  var rng = random.new(seed ^ 0x5eed)
  for edit room in hotel.rooms {
    if room.state is :ready | :cleaned(_) | :unavailable and rng.chance(0.8) {
      room.state = :inspected(near_noon(edit rng, -50, 0))
    }
  }

  for edit party in hotel.parties {
    if party.promised is none or rng.chance(0.5) { continue }
    party.promised = near_noon(edit rng, -60, -10)
    party.arrival = near_noon(edit rng, -60, 0)
    party.is_here = true
  }

  hotel
}

// A crowded hotel in which some guests have come after their promised time.
pub fn late_hotel(seed: Int, room_count: Int, party_count: Int, attendant_count: Int) -> Hotel {
  with_past_promises(seed, crowded_hotel(seed, room_count, party_count, attendant_count))
}

// Has some attendants come on duty later, and some go home soon.
pub fn with_shifts(seed: Int, take hotel: Hotel) -> Hotel {
  var rng = random.new(seed ^ 0x5417)
  for edit one in hotel.attendants {
    if rng.chance(0.3) {
      one.starts = near_noon(edit rng, -20, if one.unfinished is none { 40 } else { 0 })
    }

    if rng.chance(0.5) {
      one.ends = Time(Int(one.starts else hotel.now) + 5 * rng.below(30))
    }
  }

  hotel
}

// Gives shifts too, and most attendants a break or two, soon enough to get in the way. Some can't
// begin in time. A change of floor may take longer, so that it matters which side of a break it's
// on.
pub fn with_breaks(seed: Int, take given: Hotel) -> Hotel {
  var rng = random.new(seed ^ 0xb4ea), hotel = with_shifts(seed, given)
  if rng.chance(0.5) {
    hotel.policy.floor_change_minutes = Minutes(5 * rng.between(2, 4))
  }

  for edit one in hotel.attendants {
    var from = Int(hotel.now) - 10
    for _ in 0..rng.below(4) {
      earliest = from + 5 * rng.below(10)
      latest = if rng.chance(0.5) { earliest + 5 * rng.below(10) } else { earliest }
      minutes = TaskMinutes(5 * rng.between(1, 8))
      from = latest + minutes
      if one.ends is some(ends) and from > Int(ends) { break }
      one.breaks.push(Break {
        minutes,
        earliest: Time(earliest),
        latest: if latest > earliest { Time(latest) } else { none },
      })
    }
  }

  hotel
}

// Marks about a third of the parties, whether they're here or not.
pub fn with_vips(seed: Int, take hotel: Hotel) -> Hotel {
  var rng = random.new(seed ^ 0x719)
  for edit party in hotel.parties { party.is_vip = rng.chance(0.35) }

  hotel
}

fn near_noon(edit rng: Rng, earliest: Int, latest: Int) -> Time {
  Time(12 * 60 + 10 * rng.between(earliest / 10, latest / 10))
}

fn random_state(edit rng: Rng) -> RoomState {
  match rng.below(12) {
    0..=2 => :ready
    3 => :cleaned(near_noon(edit rng, -20, 0))
    4 => :unavailable
    5..=6 => :departing(near_noon(edit rng, -10, 90))
    else => :dirty
  }
}

fn random_features(edit rng: Rng, chance: F64) -> List<Text> {
  var features = List<Text>()
  for feature in ["king", "view", "accessible"] {
    if rng.chance(chance) { features.push(feature) }
  }

  features
}

fn random_attendant(edit rng: Rng, name: Str, edit unlisted: List<Room>) -> Attendant {
  var made = attendant(name, Floor(rng.below(3)), left: Minutes(5 * rng.below(40)))
  made.floor_changes_left = Size(rng.below(4))
  if unlisted.pop() is some(first) and first.state is :dirty {
    made.floor = first.floor
    made.unfinished = Unfinished {
      room: first.number,
      minutes_left: TaskMinutes(rng.between(1, 30)),
    }
  }

  for _ in 0..rng.below(5) { made.list.push((unlisted.pop() else break).number) }
  made
}
