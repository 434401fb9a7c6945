// The first stage's search: lists for a day on which nobody comes early, or without a promise.
import ./bottlenecks { Trial }
import ./days { Day }
import ./drafts { Draft }
import ./exhaustive
import ./goals { Goal }
import ./handovers
import ./pledges { Pledge }
import ./prices { is_justified }
import ./rescue
import ./search

// Returns a draft that keeps as many promises as the search can.
pub fn first_try(day: Day) -> Draft {
  claim result.is_valid(day)

  goal = Goal.promises(day)
  draft = keep_most(day, goal, first_draft(day, goal))

  // This waits until now, since the rooms that it adds can get in the way of keeping a promise.
  if draft.guest_cost.roomless == 0 { return draft }
  keep_most(day, goal, search.settle_fully(day, goal, draft))
}

// Searches again, now that the last try has been tidied. Returns none if there's no more to try.
pub fn next_try(day: Day, last_try: Draft, tidied: Draft) -> Draft? {
  proved require tidied.is_valid(day)
  claim if result is some(next) { next.is_valid(day) }

  goal = Goal.promises(day)

  // Other lists may open the way to keeping another promise.
  if tidied.lists != last_try.lists { return keep_most(day, goal, tidied) }
  packed = try keep_more_by_packing(day, goal, tidied)
  keep_most(day, goal, search.settle_fully(day, goal, packed))
}

// Fitting in the early guests brings rooms forward, which can leave time for another promise. By
// then rules 3 and 9 may forbid keeping it. So this looks now, as if every guest were waiting.
fn keep_more_by_packing(day: Day, goal: Goal, draft: Draft) -> Draft? {
  claim if result is some(better) { better.is_sound(day, goal) }

  if not may_keep_more(day, draft) or search.is_swamped(draft) { return none }
  eager = Goal.all_waiting(day, draft.matching)
  packed = Draft(day, goal, search.settle(day, eager, Draft(day, eager, draft.lists)).lists)
  if packed.guest_cost.missed_deadlines < draft.guest_cost.missed_deadlines { return packed }
  keep_more(day, goal, packed)
}

// Is it worth another search for promises? A small hotel tries all lists anyway, and any other may
// already keep as many as it would if every room were cleaned at once.
pub fn may_keep_more(day: Day, draft: Draft) -> Bool {
  if exhaustive.is_small(day) { return false }
  at_once = exhaustive.hoped_times(day, [], day.housekeeping.waiting_rooms())
  day.tally(day.demand.serve_promises(at_once).held).kept > day.tally(draft.matching.held).kept
}

// Settles the standing lists. If the search is still swamped, it builds new lists too, which is far
// quicker than winning each further promise by a chain or a handover.
fn first_draft(day: Day, goal: Goal) -> Draft {
  claim result.is_sound(day, goal)

  mended = search.settle(day, goal, Draft(day, goal, day.standing))
  has_lists = day.standing.any(list => not list.is_empty())
  if not (has_lists and search.is_swamped(mended) and may_keep_more(day, mended)) { return mended }

  fresh = search.settle(day, goal, Draft(day, goal, day.standing.map(_ => List<Size>())))
  if fresh.guest_cost.missed_deadlines < mended.guest_cost.missed_deadlines {
    fresh
  } else {
    mended
  }
}

fn keep_most(day: Day, goal: Goal, take start: Draft) -> Draft {
  claim if (old start).is_valid(day) { result.is_valid(day) }
  claim if (old start).is_sound(day, goal) { result.is_sound(day, goal) }

  var draft = start
  while keep_more(day, goal, draft) is some(better) { draft = search.settle(day, goal, better) }

  draft
}

// Returns a draft that keeps more promises, in ways that no one move leads to.
fn keep_more(day: Day, goal: Goal, start: Draft) -> Draft? {
  claim if result is some(better) {
    better.is_sound(day, goal) and is_justified(start, better, day.redirect_minutes())
  }

  var best: Draft? = none
  while lists_keeping_more(day, goal, best else start) is some(lists) {
    better = Draft(day, goal, lists)
    if better.guest_cost.missed_deadlines >= (best else start).guest_cost.missed_deadlines {
      panic("the lists were to keep more promises")
    }

    best = better
  }

  best
}

fn lists_keeping_more(day: Day, goal: Goal, draft: Draft) -> List<List<Size>>? {
  if draft.guest_cost.missed_deadlines == 0 { return none }
  pledge = Pledge.empty(day)
  var trial = Trial(day, goal, draft, pledge)
  latest_first = day.demand.promised.reversed()
  if exhaustive.is_small(day) {
    exhaustive.try_all(edit trial)
  } else if rescue.lists_serving_more(day, draft, day.demand.due, latest_first) is some(lists) {
    return lists
  } else {
    handovers.try_all(edit trial)
  }

  trial.best?.lists
}
