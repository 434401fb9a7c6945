// Tries all possible lists, in a hotel that's small enough.
import ./bottlenecks { Change, Trial }
import ./days { Day }
import ./matching { Offer }

// Up to these limits, no lists keep more promises than the plan's, or house more parties.
const max_attendants = 3
const max_waiting_rooms = 5

pub fn is_small(day: Day) -> Bool {
  day.standing.size <= max_attendants and day.housekeeping.waiting_rooms().size <= max_waiting_rooms
}

pub fn try_all(edit trial: Trial) {
  day = trial.day
  before = hoped_for(day, trial.start.lists, [])
  explore(day, (lists, undecided) => {
    if undecided.is_empty() {
      trial.consider(lists)
      return false
    }

    hoped = Change { before, after: hoped_for(day, lists, undecided) }
    not trial.rules_out(bottleneck => bottleneck.relief(hoped))
  })
}

// Returns the soonest that each room can be ready, wherever the undecided ones are added to these
// lists. With none undecided, that's just when it is.
pub fn hoped_for(day: Day, lists: [List<Size>], undecided: [Size]) -> List<Offer> {
  var offers = undecided.map(room => day.housekeeping.soonest(room))
  for attendant, list in lists {
    offers += if undecided.is_empty() {
      day.housekeeping.offers(attendant, list)
    } else {
      day.housekeeping.offers_at_best(attendant, list)
    }
  }

  offers
}

// Returns those times for each room in the hotel.
pub fn hoped_times(day: Day, lists: [List<Size>], undecided: [Size]) -> List<Int?> {
  var ready_at = copy day.housekeeping.unaided
  for offer in hoped_for(day, lists, undecided) { ready_at[offer.room] = offer.ready_at }

  ready_at
}

// Builds all lists that may be within the attendants' limits, a room at a time. `visit` is given
// the lists so far and the rooms that may still be added, and returns whether to go on from there.
pub fn explore(day: Day, visit: fn([List<Size>], [Size]) -> Bool) {
  add_rooms(day, day.standing.map(_ => List<Size>()), day.housekeeping.waiting_rooms(), visit)
}

// Goes on from these lists with each of the rooms anywhere in them, or left out.
fn add_rooms(
  day: Day,
  lists: [List<Size>],
  rooms: [Size],
  visit: fn([List<Size>], [Size]) -> Bool,
) {
  if not visit(lists, rooms) { return }
  room = rooms.first() else return

  // allow(may-not-terminate): each call has one room fewer, and a small hotel has at most five
  add_rooms(day, lists, rooms[1..], visit)
  for attendant, list in lists {
    for position in 0..=list.size {
      var longer = copy lists
      longer[attendant].insert(position, room)

      // No room that's added later can make a list fit, if it doesn't without the breaks.
      if day.housekeeping.offers_at_best(attendant, longer[attendant]).size > list.size {
        add_rooms(day, longer, rooms[1..], visit)
      }
    }
  }
}
