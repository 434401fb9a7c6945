// Improves a draft for a goal, a move at a time.
import ./costs { Cost }
import ./days { Day }
import ./drafts { Draft }
import ./goals { Goal }
import ./housing
import ./moves { Scope }
import ./prices { is_justified }
import ./spare_time

// How many of the best estimates for a party are worked out in full.
pub const moves_tried = 4

// Parties with the same needs are helped by much the same moves. So once this many of a group
// couldn't be helped, the rest are passed over, apart from those whose promises are at stake. Its
// VIPs are counted apart.
const failures_per_group = 6

// A search that misses more promises than this is swamped, and would take minutes to try each party
// in turn. So one that can't be helped then stands for all with its needs and its deadline.
const max_missed_unswamped = 50

// Many parties suggest the same move, so one that has failed isn't tried again on the same draft.
data Attempt { attendant: Size, list: List<Size>, may_repair: Bool }

// Improves the lists until no single move helps, and then fills their spare time.
pub fn settle(day: Day, goal: Goal, start: Draft) -> Draft {
  proved require start.is_sound(day, goal)
  claim result.is_sound(day, goal)
  claim result.guest_cost.missed_deadlines <= start.guest_cost.missed_deadlines

  use_spare_time(day, goal, improve(day, goal, start))
}

// Does the job of `settle`, but looks past single moves for as long as a party is left out.
pub fn settle_fully(day: Day, goal: Goal, start: Draft) -> Draft {
  proved require start.is_sound(day, goal)
  claim result.is_sound(day, goal)
  claim result.guest_cost.missed_deadlines <= start.guest_cost.missed_deadlines

  var draft = improve(day, goal, start)
  while housing.better_draft(day, goal, draft) is some(better) {
    draft = improve(day, goal, better)
  }

  use_spare_time(day, goal, draft)
}

pub fn use_spare_time(day: Day, goal: Goal, improved: Draft) -> Draft {
  proved require improved.is_sound(day, goal)
  claim result.is_sound(day, goal)
  claim result.guest_cost.missed_deadlines <= improved.guest_cost.missed_deadlines

  filled = Draft(day, goal, spare_time.fill(day, improved.lists))
  if does_no_harm(goal, improved, filled) { return filled }

  // It's slow to try the rooms one by one, and seldom needed.
  lists = spare_time.fill_if(day, improved.lists, longer => {
    does_no_harm(goal, improved, Draft(day, goal, longer))
  })

  partly_filled = Draft(day, goal, lists)
  if does_no_harm(goal, improved, partly_filled) { partly_filled } else { improved }
}

// More clean rooms change who gets which, and that mustn't cost a promise, or a room that a late
// guest was delayed for.
fn does_no_harm(goal: Goal, before: Draft, after: Draft) -> Bool {
  after.guest_cost.missed_deadlines <= before.guest_cost.missed_deadlines
    and not (goal.sharing is :with_delay and after.housed() < before.housed())
}

// Does all that it can without a redirection first, so that one only gets credit for the rest.
fn improve(day: Day, goal: Goal, start: Draft) -> Draft {
  proved require start.is_sound(day, goal)
  claim result.is_sound(day, goal) and is_justified(start, result, day.redirect_minutes())

  var draft = copy start
  for may_redirect in [false, true] {
    if may_redirect and not could_redirect(day, draft) { break }

    // Each move lowers the cost, so this ends.
    var failed = Set<Attempt>()
    while sweep(day, goal, edit draft, may_redirect, edit failed) {}
  }

  draft
}

// Is any attendant still following a list that they had?
fn could_redirect(day: Day, draft: Draft) -> Bool {
  for attendant, list in day.standing {
    if not list.is_empty() and not draft.redirected[attendant] { return true }
  }

  false
}

// Tries to help each party, the worst off first. Returns whether the draft changed.
fn sweep(
  day: Day,
  goal: Goal,
  edit draft: Draft,
  may_redirect: Bool,
  edit failed: Set<Attempt>,
) -> Bool {
  proved require draft.is_sound(day, goal)
  claim draft.is_sound(day, goal) and is_justified(old draft, draft, day.redirect_minutes())

  var is_changed = false, failures = List.filled(day.demand.suitable.size, [0; 2])
  var unhelped = Set<(Size, Int, Int?)>()
  worst_first =
    goal.helped.sorted_by(party => Cost {}.minus(goal.cost(party, draft.matching.ready_at(party))))
  for party in worst_first {
    group = day.demand.group_of[party]
    kind = if goal.rank[party] is :vip { 1 } else { 0 }
    if failures[group][kind] >= failures_per_group and not is_missed(goal, draft, party) {
      continue
    }

    likeness = (group, kind, goal.deadline[party])
    if is_swamped(draft) and unhelped.has(likeness) { continue }

    if help(Scope { day, goal, draft, may_redirect }, party, edit failed) is some(better) {
      draft = better
      failed.clear()
      is_changed = true
    } else {
      failures[group][kind] += 1
      unhelped.add(likeness)
    }
  }

  is_changed
}

pub fn is_swamped(draft: Draft) -> Bool { draft.guest_cost.missed_deadlines > max_missed_unswamped }

// Returns a better draft, if a move for this party makes one.
fn help(scope: Scope, party: Size, edit failed: Set<Attempt>) -> Draft? {
  claim if result is some(better) {
    better.is_sound(scope.day, scope.goal)
      and is_justified(scope.draft, better, scope.day.redirect_minutes())
  }

  for move in scope.best_moves(party, moves_tried) {
    attempt = Attempt {
      attendant: move.attendant,
      list: move.list,
      may_repair: is_missed(scope.goal, scope.draft, party),
    }

    if failed.has(attempt) { continue }
    failed.add(attempt)

    after = Draft(scope.day, scope.goal, scope.lists_after(move))
    if is_improved(scope, after) { return after }

    // Keeping one promise may break another, which a second move can sometimes mend.
    if not attempt.may_repair { continue }
    loser = scope.goal.parties.first_where(other => {
      is_missed(scope.goal, after, other) and not is_missed(scope.goal, scope.draft, other)
    }) else continue

    second = Scope { ..scope, draft: after }
    for repair in second.best_moves(loser, moves_tried) {
      mended = Draft(scope.day, scope.goal, second.lists_after(repair))
      if is_improved(scope, mended) { return mended }
    }
  }

  none
}

fn is_missed(goal: Goal, draft: Draft, party: Size) -> Bool {
  goal.cost(party, draft.matching.ready_at(party)).missed_deadlines > 0
}

fn is_improved(scope: Scope, after: Draft) -> Bool {
  prices.is_improvement(scope.draft, after, scope.day.redirect_minutes())
}
