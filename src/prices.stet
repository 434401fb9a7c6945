// Weighs what one step of a search gains against the price of the redirections that it makes. A
// finished draft is judged again, by redirections.stet.
import ./costs { Cost }
import ./drafts { Draft }

// The guests are better off in `after`. If that's only by the waits of those who aren't VIPs, they
// gain at least the price of the extra redirections.
pub spec fn is_justified(before: Draft, after: Draft, redirect_minutes: Int) -> Bool {
  (was, now) = (before.guest_cost, after.guest_cost)
  if now.missed_deadlines != was.missed_deadlines {
    return now.missed_deadlines < was.missed_deadlines
  }

  if now.roomless != was.roomless { return now.roomless < was.roomless }
  if now.precedence != was.precedence { return now.precedence < was.precedence }
  if now.vip_minutes != was.vip_minutes { return now.vip_minutes < was.vip_minutes }
  if now.passed_over != was.passed_over { return now.passed_over < was.passed_over }
  saves_price(before, after, redirect_minutes)
}

spec fn saves_price(before: Draft, after: Draft, redirect_minutes: Int) -> Bool {
  extra = after.redirected.count(is_redirected => is_redirected)
    - before.redirected.count(is_redirected => is_redirected)
  before.guest_cost.minutes - after.guest_cost.minutes >= extra * redirect_minutes
}

// The rule for interruptions: each has to be paid for with `redirect_minutes` of waiting saved,
// unless it keeps a promise or finds a party a room. None is made just to change who is left out,
// and in paying for one a VIP's minute counts the same as anyone's.
pub fn is_improvement(before: Draft, after: Draft, redirect_minutes: Int) -> Bool {
  claim if result { is_justified(before, after, redirect_minutes) }
  claim if result and after.redirections() > before.redirections() {
    after.guest_cost.missed_deadlines < before.guest_cost.missed_deadlines
      or after.guest_cost.roomless < before.guest_cost.roomless
      or saves_price(before, after, redirect_minutes)
  }

  (was, now) = (before.guest_cost, after.guest_cost)
  if (now.missed_deadlines, now.roomless) == (was.missed_deadlines, was.roomless)
      and after.redirections() > before.redirections()
      and (now.without_waits() != was.without_waits()
        or full_cost(after, redirect_minutes).minutes
          > full_cost(before, redirect_minutes).minutes) {
    return false
  }

  (full_cost(after, redirect_minutes), after.guest_cost)
    < (full_cost(before, redirect_minutes), before.guest_cost)
}

// Returns the guests' cost in the draft, with the price of its redirections.
pub fn full_cost(draft: Draft, redirect_minutes: Int) -> Cost {
  draft.guest_cost.plus(Cost { minutes: draft.redirections() * redirect_minutes })
}
