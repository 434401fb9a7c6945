// Finds a room for a party that's left out, in ways that no one move leads to.
import ./costs { Cost }
import ./days { Day }
import ./drafts { Draft }
import ./exhaustive
import ./goals { Goal }
import ./matching { any_time }
import ./prices { is_justified }
import ./rescue

// Returns a draft that does better by who has a room, or none if it finds none.
pub fn better_draft(day: Day, goal: Goal, start: Draft) -> Draft? {
  claim if result is some(better) {
    better.is_sound(day, goal) and is_justified(start, better, day.redirect_minutes())
  }

  var best: Draft? = none
  while better_lists(day, goal, best else start) is some(lists) {
    draft = Draft(day, goal, lists)

    // The promises decide how the rooms are shared, which may not be as a chain meant them to be.
    if not is_better_housed(day, best else start, draft) { break }
    best = draft
  }

  best
}

fn better_lists(day: Day, goal: Goal, draft: Draft) -> List<List<Size>>? {
  if draft.guest_cost.roomless == 0 { return none }
  if exhaustive.is_small(day) { return best_of_all_lists(day, goal, draft) }

  // A party that has missed its deadline, or has none, only needs to have a room.
  var deadlines: List<Int?> = List.filled(goal.deadline.size, none)
  for party in goal.parties {
    is_met = goal.cost(party, draft.matching.ready_at(party)).missed_deadlines == 0
    deadlines[party] = if is_met { goal.deadline[party] else any_time } else { any_time }
  }

  queue = day.demand.queue().filter(party => deadlines[party] is not none)
  rescue.lists_serving_more(day, draft, deadlines, queue)
}

fn is_better_housed(day: Day, before: Draft, after: Draft) -> Bool {
  claim if result { is_justified(before, after, day.redirect_minutes()) }

  after.guest_cost.without_waits() < before.guest_cost.without_waits()
    and prices.is_improvement(before, after, day.redirect_minutes())
}

fn best_of_all_lists(day: Day, goal: Goal, start: Draft) -> List<List<Size>>? {
  var best: Draft? = none
  exhaustive.explore(day, (lists, undecided) => {
    if not could_do_better(day, goal, start, lists, undecided) { return false }
    if not undecided.is_empty() { return true }

    draft = Draft(day, goal, lists)
    if not is_better_housed(day, start, draft) { return false }
    if best is not some(other) or rank(draft) < rank(other) { best = draft }

    false
  })

  best?.lists
}

// Lower is better. The redirections that only shorten waits are left for single moves to find.
fn rank(draft: Draft) -> (Int, Int, Int, Cost) {
  cost = draft.guest_cost
  (cost.missed_deadlines, cost.roomless, draft.redirections(), cost)
}

// Would these lists do better than `start`, if the undecided rooms were all cleaned at once too?
// If not, there's no way to add them that helps.
fn could_do_better(
  day: Day,
  goal: Goal,
  start: Draft,
  lists: [List<Size>],
  undecided: [Size],
) -> Bool {
  ready_at = exhaustive.hoped_times(day, lists, undecided)

  // Until the early guests come in, it's still open which promises are kept.
  matching = match goal.sharing {
    :promises_only => day.demand.serve_promises(ready_at)
    :without_delay | :with_delay => day.demand.house_most(goal.deadline, ready_at)
  }

  goal.total_cost(matching).without_waits() < start.guest_cost.without_waits()
}
