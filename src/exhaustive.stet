// Tries all possible lists, in a hotel that's small enough.
import ./bottlenecks { Trial }
import ./drafts { Day }

// Up to these limits, no lists keep more promises than the plan's.
const max_attendants = 3
const max_waiting_rooms = 5

pub fn is_small(day: Day) -> Bool {
  day.standing.size <= max_attendants and day.housekeeping.waiting_rooms().size <= max_waiting_rooms
}

pub fn try_all(edit trial: Trial) {
  no_lists = trial.start.lists.map(_ => List<Size>())
  try_adding(edit trial, no_lists, trial.day.housekeeping.waiting_rooms())
}

// Tries these lists with each of the rooms anywhere in them, or left out.
fn try_adding(edit trial: Trial, lists: [List<Size>], rooms: [Size]) {
  room = rooms.first() else return trial.consider(lists)

  // Adding a room makes no other ready any sooner, so this is the most that can be hoped for.
  var hoped = trial.change_to(lists)
  hoped.after += rooms.map(other => trial.day.housekeeping.soonest(other))
  if trial.rules_out(bottleneck => bottleneck.relief(hoped)) { return }

  try_adding(edit trial, lists, rooms[1..])
  for attendant, list in lists {
    for position in 0..=list.size {
      var longer = copy lists
      longer[attendant].insert(position, room)
      try_adding(edit trial, longer, rooms[1..])
    }
  }
}
