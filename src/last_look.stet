// Looks over a finished draft for what the search has missed: a promise that one move would keep,
// or a change that's free.
import ./bottlenecks { Trial }
import ./days { Day }
import ./drafts { Draft }
import ./free_changes
import ./goals { Goal }
import ./handovers
import ./pledges { Pledge }
import ./promise_search
import ./search
import ./terms { Terms }
import ./vips

// Returns a draft in which there's neither, unless keeping the promise would break the pledge. The
// `searched` lists are known to have no move that keeps one.
pub fn review(day: Day, terms: Terms, start: Draft, searched: [List<Size>] = []) -> Draft {
  proved require terms.are_met_by(day, start)
  claim terms.are_met_by(day, result)

  var draft = copy start

  // Each pass keeps more promises, redirects fewer attendants, or else does better by the order in
  // which rooms are shared. So this ends.
  loop {
    better = make_free_change(day, draft, terms.pledge)
      else keep_another(day, draft, terms.pledge, searched)
      else return draft
    draft = terms.drop_unpaid(day, better)
    if draft.redirections() < better.redirections() {
      // A rival's lists weren't chosen with the VIPs in mind.
      draft = vips.hurry(day, terms, draft, :no_more)
    }
  }
}

fn make_free_change(day: Day, draft: Draft, pledge: Pledge) -> Draft? {
  claim if result is some(better) { better.is_valid(day) and pledge.holds(day, better) }

  better = try free_changes.best(day, draft)
  goal = Goal.refining(day, better.matching)
  filled = search.use_spare_time(day, goal, Draft(day, goal, better.lists))
  first_to_honor(day, pledge, filled, better)
}

fn keep_another(day: Day, draft: Draft, pledge: Pledge, searched: [List<Size>]) -> Draft? {
  claim if result is some(better) { better.is_valid(day) and pledge.holds(day, better) }

  if draft.lists == searched or not promise_search.may_keep_more(day, draft) { return none }
  sharing = Goal.comparing(day)
  start = Draft(day, sharing, draft.lists)
  var trial = Trial(day, sharing, start, pledge)
  handovers.try_all(edit trial)
  better = Draft(day, sharing, (try trial.best).lists)

  goal = Goal.refining(day, better.matching)
  settled = search.settle_fully(day, goal, Draft(day, goal, better.lists))
  first_to_honor(day, pledge, settled, better)
}

fn first_to_honor(day: Day, pledge: Pledge, take refined: Draft, take found: Draft) -> Draft {
  if pledge.is_honored_by(day, refined) { return refined }
  if not pledge.is_honored_by(day, found) { panic("the change was to honor the pledge") }
  found
}
