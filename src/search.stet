// Chooses the cleaning lists, by improving the standing ones a move at a time.
import ./allocation
import ./bottlenecks { Trial }
import ./costs { Cost }
import ./days { Day }
import ./drafts { Draft }
import ./exhaustive
import ./goals { Goal }
import ./handovers
import ./housing
import ./last_look
import ./marks
import ./matching { any_time }
import ./moves { Scope }
import ./pledges { Pledge }
import ./prices { is_justified }
import ./rescue
import ./spare_time
import ./terms { Terms }
import ./vips

// How many of the best estimates for a party are worked out in full.
pub const moves_tried = 4

// Parties with the same needs are helped by much the same moves. So once this many of a group
// couldn't be helped, the rest are passed over, apart from those whose promises are at stake. Its
// VIPs are counted apart.
const failures_per_group = 6

// A search that misses more promises than this is swamped, and would take minutes to try each party
// in turn. So one that can't be helped then stands for all with its needs and its deadline.
const max_missed_unswamped = 50

// Many parties suggest the same move, so one that has failed isn't tried again on the same draft.
data Attempt { attendant: Size, list: List<Size>, may_repair: Bool }

// Fits the early guests into a draft for the promises alone. A guest whose promise is missed is
// only made later once all else has failed to find others rooms. With VIPs in the lobby, `unmarked`
// is what this returns for the hotel without their marks.
pub fn best_draft(day: Day, promises: Draft, steady: List<List<Size>>?, unmarked: Draft?) -> Draft {
  proved require promises.is_valid(day)
  claim undelayed(day, promises) returns _
  claim Terms {
    pledge: Pledge { held: promises.matching.held, housed: undelayed(day, promises).housed() },
    steady,
  }.are_met_by(day, result)

  var draft = undelayed(day, promises)
  pledge = Pledge { held: promises.matching.held, housed: draft.housed() }
  while house_more(day, draft) is some(better) {
    invariant pledge.holds(day, draft) and draft.housed() >= pledge.housed

    draft = better
  }

  terms = Terms { pledge, steady }
  hurried = vips.hurry(day, terms, terms.drop_unpaid(day, draft), :any_that_pay)
  found = last_look.review(day, terms, hurried, searched: promises.lists)
  marks.undo_harm(day, terms, found, unmarked)
}

// Returns a draft with rooms for more parties, if the late ones can make way by waiting longer.
fn house_more(day: Day, draft: Draft) -> Draft? {
  proved require draft.is_valid(day)
  claim if result is some(better) {
    better.is_valid(day)
      and allocation.keeps_all(day.demand.due, draft.matching.held, better.matching.held)
      and better.housed() > draft.housed()
  }

  goal = Goal.most_rooms(day, draft.matching)
  is_anyone_late = goal.deadline.has(any_time)
  is_anyone_left_out = goal.helped.any(party => draft.matching.held[party] is none)
  if not is_anyone_late or not is_anyone_left_out { return none }

  fuller = settle_fully(day, goal, Draft(day, goal, draft.lists))
  if not houses_more(fuller, draft) { return none }

  // The others' waits didn't count in that, and now they do.
  waits = Goal.everyone_with_delay(day, fuller.matching)
  better = settle_fully(day, waits, Draft(day, waits, fuller.lists))
  if houses_more(better, draft) { better } else { fuller }
}

fn houses_more(after: Draft, before: Draft) -> Bool {
  after.guest_cost.missed_deadlines == 0 and after.housed() > before.housed()
}

// Returns the draft in which no promised guest does worse for anyone else.
pub fn undelayed(day: Day, promises: Draft) -> Draft {
  proved require promises.is_valid(day)
  claim result.is_valid(day)
  claim allocation.spares_all(
    day.demand.due, day.demand.now, promises.matching.held, result.matching.held,
  )

  goal = Goal.everyone(day, promises.matching)
  settle_fully(day, goal, Draft.complete(day, goal, promises.schedule, promises.matching))
}

// Returns the draft for a day on which nobody comes before a promised time, or without one.
pub fn promises_alone(day: Day, steady: List<List<Size>>?, unmarked: Draft?) -> Draft {
  claim Terms { pledge: Pledge.empty(day), steady }.are_met_by(day, result)

  goal = Goal.promises(day)
  var draft = keep_most(day, goal, first_draft(day, goal))

  // This waits until now, since the rooms that it adds can get in the way of keeping a promise.
  if draft.guest_cost.roomless > 0 { draft = keep_most(day, goal, settle_fully(day, goal, draft)) }

  terms = Terms { pledge: Pledge.empty(day), steady }
  loop {
    paid = vips.hurry(day, terms, terms.drop_unpaid(day, draft), :any_that_pay)
    if paid.lists != draft.lists {
      // Other lists may open the way to keeping another promise.
      draft = keep_most(day, goal, paid)
    } else if keep_more_by_packing(day, goal, paid) is some(better) {
      draft = keep_most(day, goal, settle_fully(day, goal, better))
    } else {
      found = last_look.review(day, terms, paid, searched: paid.lists)
      return marks.undo_harm(day, terms, found, unmarked)
    }
  }
}

// Fitting in the early guests brings rooms forward, which can leave time for another promise. By
// then rules 3 and 9 may forbid keeping it. So this looks now, as if every guest were waiting.
fn keep_more_by_packing(day: Day, goal: Goal, draft: Draft) -> Draft? {
  claim if result is some(better) { better.is_sound(day, goal) }

  if not may_keep_more(day, draft) or is_swamped(draft) { return none }
  eager = Goal.all_waiting(day, draft.matching)
  packed = Draft(day, goal, settle(day, eager, Draft(day, eager, draft.lists)).lists)
  if packed.guest_cost.missed_deadlines < draft.guest_cost.missed_deadlines { return packed }
  keep_more(day, goal, packed)
}

// Is it worth another search for promises? A small hotel tries all lists anyway, and any other may
// already keep as many as it would if every room were cleaned at once.
pub fn may_keep_more(day: Day, draft: Draft) -> Bool {
  if exhaustive.is_small(day) { return false }
  at_once = exhaustive.hoped_times(day, [], day.housekeeping.waiting_rooms())
  day.tally(day.demand.serve_promises(at_once).held).kept > day.tally(draft.matching.held).kept
}

// Settles the standing lists. If the search is still swamped, it builds new lists too, which is far
// quicker than winning each further promise by a chain or a handover.
fn first_draft(day: Day, goal: Goal) -> Draft {
  claim result.is_sound(day, goal)

  mended = settle(day, goal, Draft(day, goal, day.standing))
  has_lists = day.standing.any(list => not list.is_empty())
  if not (has_lists and is_swamped(mended) and may_keep_more(day, mended)) { return mended }

  fresh = settle(day, goal, Draft(day, goal, day.standing.map(_ => List<Size>())))
  if fresh.guest_cost.missed_deadlines < mended.guest_cost.missed_deadlines {
    fresh
  } else {
    mended
  }
}

fn is_swamped(draft: Draft) -> Bool { draft.guest_cost.missed_deadlines > max_missed_unswamped }

fn keep_most(day: Day, goal: Goal, take start: Draft) -> Draft {
  claim if (old start).is_valid(day) { result.is_valid(day) }
  claim if (old start).is_sound(day, goal) { result.is_sound(day, goal) }

  var draft = start
  while keep_more(day, goal, draft) is some(better) { draft = settle(day, goal, better) }

  draft
}

// Returns a draft that keeps more promises, in ways that no one move leads to.
fn keep_more(day: Day, goal: Goal, start: Draft) -> Draft? {
  claim if result is some(better) {
    better.is_sound(day, goal) and is_justified(start, better, day.redirect_minutes())
  }

  var best: Draft? = none
  while lists_keeping_more(day, goal, best else start) is some(lists) {
    better = Draft(day, goal, lists)
    if better.guest_cost.missed_deadlines >= (best else start).guest_cost.missed_deadlines {
      panic("the lists were to keep more promises")
    }

    best = better
  }

  best
}

fn lists_keeping_more(day: Day, goal: Goal, draft: Draft) -> List<List<Size>>? {
  if draft.guest_cost.missed_deadlines == 0 { return none }
  pledge = Pledge.empty(day)
  var trial = Trial(day, goal, draft, pledge)
  latest_first = day.demand.promised.reversed()
  if exhaustive.is_small(day) {
    exhaustive.try_all(edit trial)
  } else if rescue.lists_serving_more(day, draft, day.demand.due, latest_first) is some(lists) {
    return lists
  } else {
    handovers.try_all(edit trial)
  }

  trial.best?.lists
}

fn settle(day: Day, goal: Goal, start: Draft) -> Draft {
  proved require start.is_sound(day, goal)
  claim result.is_sound(day, goal)
  claim result.guest_cost.missed_deadlines <= start.guest_cost.missed_deadlines

  use_spare_time(day, goal, improve(day, goal, start))
}

// Does the job of `settle`, but looks past single moves for as long as a party is left out.
pub fn settle_fully(day: Day, goal: Goal, start: Draft) -> Draft {
  proved require start.is_sound(day, goal)
  claim result.is_sound(day, goal)
  claim result.guest_cost.missed_deadlines <= start.guest_cost.missed_deadlines

  var draft = improve(day, goal, start)
  while housing.better_draft(day, goal, draft) is some(better) {
    draft = improve(day, goal, better)
  }

  use_spare_time(day, goal, draft)
}

pub fn use_spare_time(day: Day, goal: Goal, improved: Draft) -> Draft {
  proved require improved.is_sound(day, goal)
  claim result.is_sound(day, goal)
  claim result.guest_cost.missed_deadlines <= improved.guest_cost.missed_deadlines

  filled = Draft(day, goal, spare_time.fill(day, improved.lists))
  if does_no_harm(goal, improved, filled) { return filled }

  // It's slow to try the rooms one by one, and seldom needed.
  lists = spare_time.fill_if(day, improved.lists, longer => {
    does_no_harm(goal, improved, Draft(day, goal, longer))
  })

  partly_filled = Draft(day, goal, lists)
  if does_no_harm(goal, improved, partly_filled) { partly_filled } else { improved }
}

// More clean rooms change who gets which, and that mustn't cost a promise, or a room that a late
// guest was delayed for.
fn does_no_harm(goal: Goal, before: Draft, after: Draft) -> Bool {
  after.guest_cost.missed_deadlines <= before.guest_cost.missed_deadlines
    and not (goal.sharing is :with_delay and after.housed() < before.housed())
}

// Does all that it can without a redirection first, so that one only gets credit for the rest.
fn improve(day: Day, goal: Goal, start: Draft) -> Draft {
  proved require start.is_sound(day, goal)
  claim result.is_sound(day, goal) and is_justified(start, result, day.redirect_minutes())

  var draft = copy start
  for may_redirect in [false, true] {
    if may_redirect and not could_redirect(day, draft) { break }

    // Each move lowers the cost, so this ends.
    var failed = Set<Attempt>()
    while sweep(day, goal, edit draft, may_redirect, edit failed) {}
  }

  draft
}

// Is any attendant still following a list that they had?
fn could_redirect(day: Day, draft: Draft) -> Bool {
  for attendant, list in day.standing {
    if not list.is_empty() and not draft.redirected[attendant] { return true }
  }

  false
}

// Tries to help each party, the worst off first. Returns whether the draft changed.
fn sweep(
  day: Day,
  goal: Goal,
  edit draft: Draft,
  may_redirect: Bool,
  edit failed: Set<Attempt>,
) -> Bool {
  proved require draft.is_sound(day, goal)
  claim draft.is_sound(day, goal) and is_justified(old draft, draft, day.redirect_minutes())

  var is_changed = false, failures = List.filled(day.demand.suitable.size, [0; 2])
  var unhelped = Set<(Size, Int, Int?)>()
  worst_first =
    goal.helped.sorted_by(party => Cost {}.minus(goal.cost(party, draft.matching.ready_at(party))))
  for party in worst_first {
    group = day.demand.group_of[party]
    kind = if goal.rank[party] is :vip { 1 } else { 0 }
    if failures[group][kind] >= failures_per_group and not is_missed(goal, draft, party) {
      continue
    }

    likeness = (group, kind, goal.deadline[party])
    if is_swamped(draft) and unhelped.has(likeness) { continue }

    if help(Scope { day, goal, draft, may_redirect }, party, edit failed) is some(better) {
      draft = better
      failed.clear()
      is_changed = true
    } else {
      failures[group][kind] += 1
      unhelped.add(likeness)
    }
  }

  is_changed
}

// Returns a better draft, if a move for this party makes one.
fn help(scope: Scope, party: Size, edit failed: Set<Attempt>) -> Draft? {
  claim if result is some(better) {
    better.is_sound(scope.day, scope.goal)
      and is_justified(scope.draft, better, scope.day.redirect_minutes())
  }

  for move in scope.best_moves(party, moves_tried) {
    attempt = Attempt {
      attendant: move.attendant,
      list: move.list,
      may_repair: is_missed(scope.goal, scope.draft, party),
    }

    if failed.has(attempt) { continue }
    failed.add(attempt)

    after = Draft(scope.day, scope.goal, scope.lists_after(move))
    if is_improved(scope, after) { return after }

    // Keeping one promise may break another, which a second move can sometimes mend.
    if not attempt.may_repair { continue }
    loser = scope.goal.parties.first_where(other => {
      is_missed(scope.goal, after, other) and not is_missed(scope.goal, scope.draft, other)
    }) else continue

    second = Scope { ..scope, draft: after }
    for repair in second.best_moves(loser, moves_tried) {
      mended = Draft(scope.day, scope.goal, second.lists_after(repair))
      if is_improved(scope, mended) { return mended }
    }
  }

  none
}

fn is_missed(goal: Goal, draft: Draft, party: Size) -> Bool {
  goal.cost(party, draft.matching.ready_at(party)).missed_deadlines > 0
}

fn is_improved(scope: Scope, after: Draft) -> Bool {
  prices.is_improvement(scope.draft, after, scope.day.redirect_minutes())
}
