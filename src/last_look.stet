// Looks over a finished draft for what the search has missed: a promise that one move would keep,
// or a change that's free.
import ./bottlenecks { Trial }
import ./days { Day }
import ./drafts { Draft }
import ./free_changes
import ./goals { Goal }
import ./handovers
import ./pledges { Pledge }
import ./promise_search
import ./search

// Returns the draft with the best free change made, and its spare time filled again.
pub fn make_free_change(day: Day, pledge: Pledge, draft: Draft) -> Draft? {
  claim if result is some(better) { better.is_valid(day) and pledge.holds(day, better) }

  better = try free_changes.best(day, draft)
  goal = Goal.refining(day, better.matching)
  filled = search.use_spare_time(day, goal, Draft(day, goal, better.lists))
  first_to_honor(day, pledge, filled, better)
}

// Returns a draft that keeps one more promise, if a move or a handover does and honors the pledge.
pub fn keep_another_promise(day: Day, pledge: Pledge, draft: Draft) -> Draft? {
  claim if result is some(better) { better.is_valid(day) and pledge.holds(day, better) }

  if not promise_search.may_keep_more(day, draft) { return none }
  comparing = Goal.comparing(day)
  start = Draft(day, comparing, draft.lists)
  var trial = Trial(day, comparing, start, pledge)
  handovers.try_all(edit trial)
  better = Draft(day, comparing, (try trial.best).lists)

  goal = Goal.refining(day, better.matching)
  settled = search.settle_fully(day, goal, Draft(day, goal, better.lists))
  first_to_honor(day, pledge, settled, better)
}

fn first_to_honor(day: Day, pledge: Pledge, take refined: Draft, take found: Draft) -> Draft {
  if pledge.is_honored_by(day, refined) { return refined }
  if not pledge.is_honored_by(day, found) { panic("the change was to honor the pledge") }
  found
}
