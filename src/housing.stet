// Finds a room for a party that's left out, in ways that no one move leads to.
import ./drafts { Day, Draft, Goal, is_justified }
import ./exhaustive

// Returns a draft that does better by who has a room, or none if it finds none.
pub fn better_draft(day: Day, goal: Goal, start: Draft) -> Draft? {
  claim if result is some(better) {
    day.is_sound(goal, better) and is_justified(start, better, day.redirect_minutes())
  }

  if start.guest_cost.roomless == 0 or not exhaustive.is_small(day) { return none }
  draft = day.draft(goal, try best_of_all_lists(day, goal, start))
  if is_better_housed(day, start, draft) { draft } else { none }
}

fn is_better_housed(day: Day, before: Draft, after: Draft) -> Bool {
  claim if result { is_justified(before, after, day.redirect_minutes()) }

  after.guest_cost.without_waits() < before.guest_cost.without_waits()
}

fn best_of_all_lists(day: Day, goal: Goal, start: Draft) -> List<List<Size>>? {
  var best: Draft? = none
  exhaustive.explore(day, (lists, undecided) => {
    if not could_do_better(day, goal, start, lists, undecided) { return false }
    if not undecided.is_empty() { return true }

    draft = day.draft(goal, lists)
    if is_better_housed(day, start, draft)
        and drafts.is_improvement(best else start, draft, day.redirect_minutes()) {
      best = draft
    }

    false
  })

  best?.lists
}

// Would these lists do better than `start`, if the undecided rooms were all cleaned at once too?
// If not, adding them won't help, since that makes no other room ready any sooner.
fn could_do_better(
  day: Day,
  goal: Goal,
  start: Draft,
  lists: [List<Size>],
  undecided: [Size],
) -> Bool {
  var ready_at = day.housekeeping.lay_out(lists).ready_at
  for room in undecided { ready_at[room] = day.housekeeping.soonest(room).ready_at }

  // Until the early guests come in, it's still open which promises are kept.
  matching = if goal.has_early_guests {
    day.demand.house_most(goal.deadline, ready_at)
  } else {
    day.demand.serve_promises(ready_at)
  }

  goal.total_cost(matching).without_waits() < start.guest_cost.without_waits()
}
