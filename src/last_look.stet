// Looks over a finished draft, whose lists have changed since the promises were settled.
import ./bottlenecks { Trial }
import ./drafts { Day, Draft, Goal }
import ./handovers
import ./pledges { Pledge }
import ./redirections
import ./search

// Returns a draft in which no move or handover that honors the pledge keeps another promise.
pub fn review(day: Day, start: Draft, steady: List<List<Size>>?, pledge: Pledge) -> Draft {
  var draft = copy start
  while keep_another(day, draft, pledge) is some(better) {
    draft = redirections.drop_unpaid(day, better, steady, pledge.held)
  }

  draft
}

fn keep_another(day: Day, draft: Draft, pledge: Pledge) -> Draft? {
  if not search.may_keep_more(day, draft) { return none }
  goal = redirections.sharing_goal(day)
  start = day.draft(goal, draft.lists)
  var trial = Trial(day, goal, start, pledge)
  handovers.try_all(edit trial)
  better = try trial.best

  waits = Goal { ..Goal.everyone(day.demand, better.matching), may_delay: true }
  settled = search.settle_fully(day, waits, day.draft(waits, better.lists))
  if pledge.is_honored_by(day, settled) { settled } else { better }
}
