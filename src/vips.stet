// Gets the VIPs sooner rooms in a finished draft.
//
// The search may have missed a way, or found one that was taken back with a redirection that didn't
// pay. So here each change is judged as a finished draft, by rule 6 in full.
import ./costs { Cost }
import ./days { Day }
import ./drafts { Draft }
import ./exhaustive
import ./goals { Goal }
import ./moves { Scope }
import ./redirections
import ./search
import ./terms { Terms }

// Which new redirections a change for the VIPs may make.
pub type Redirections = any_that_pay | no_more

type Finder { day: read Day, terms: read Terms, goal: Goal, allowed: Redirections }

// The draft's redirections pay, and it takes nothing from `before` that a rule protects.
pub spec fn may_replace(day: Day, terms: Terms, before: Draft, after: Draft) -> Bool {
  after.is_valid(day)
    and terms.pledge.is_passed_on(day, before, after)
    and terms.are_paid_by(day, after)
}

// Returns a draft that's better for the VIPs, or `start` if it finds none.
pub fn hurry(day: Day, terms: Terms, start: Draft, allowed: Redirections) -> Draft {
  proved require start.is_valid(day) and terms.are_paid_by(day, start)
  claim may_replace(day, terms, start, result)

  finder = Finder { day, terms, goal: Goal.refining(day, start.matching), allowed }
  vips = finder.goal.parties.filter(party => finder.goal.rank[party] is :vip)
  var draft = copy start, is_changed = not vips.is_empty()

  // Each change lowers the VIPs' cost, so this ends.
  while replace(edit is_changed, false) {
    for party in vips {
      draft = finder.best_move(draft, party) else continue
      is_changed = true
    }
  }

  if vips.is_empty() or not exhaustive.is_small(day) { return draft }
  lists = finder.best_of_all_lists(draft) else return draft
  finder.finish(draft, Draft(day, finder.goal, lists)) else panic("the lists were better")
}

fn Finder.best_move(self, start: Draft, party: Size) -> Draft? {
  claim if result is some(better) { may_replace(@day, @terms, start, better) }

  for may_redirect in [false, true] {
    scope = Scope { day: @day, goal: @goal, draft: start, may_redirect }
    for move in scope.best_moves(party, search.moves_tried) {
      if @finish(start, Draft(@day, @goal, scope.lists_after(move))) is some(better) {
        return better
      }
    }
  }

  none
}

// Returns the lists that `finish` makes the best draft of, or none if it refuses them all.
fn Finder.best_of_all_lists(self, start: Draft) -> List<List<Size>>? {
  var best: List<List<Size>>? = none, least: Cost? = none
  exhaustive.explore(@day, (lists, undecided) => {
    if not undecided.is_empty() { return @could_do_better(start, lists, undecided) }

    draft = Draft(@day, @goal, lists)
    if @adds_spare_room(draft) or least is some(cost) and cost <= @cost(draft) { return false }

    finished = @cost(@finish(start, draft) else return false)
    if least is not some(cost) or finished < cost {
      best = copy lists
      least = finished
    }

    false
  })

  best
}

// Would the VIPs do better than in `start`, if the undecided rooms were all cleaned at once too?
fn Finder.could_do_better(self, start: Draft, lists: [List<Size>], undecided: [Size]) -> Bool {
  ready_at = exhaustive.hoped_times(@day, lists, undecided)
  matching = match @goal.sharing {
    :promises_only => @day.demand.serve_promises(ready_at)
    :without_delay | :with_delay => @day.demand.serve_by(@goal.deadline, ready_at)
  }

  @goal.total_cost(matching).for_vips() < @cost(start).for_vips()
}

// This search leaves a room that nobody needs to `spare_time`. Such a room is only put first to
// shorten a wait if that's a free change, which the last look makes.
fn Finder.adds_spare_room(self, draft: Draft) -> Bool {
  for attendant, list in draft.lists {
    fixed = @day.fixed_count(attendant, list)
    if list[fixed..].any(room => draft.matching.holder[room] is none) { return true }
  }

  false
}

// Fills the draft's spare time, and takes back any redirections that don't pay. Returns none unless
// the VIPs then do better than in `start`.
fn Finder.finish(self, start: Draft, draft: Draft) -> Draft? {
  proved require draft.is_sound(@day, @goal)
  claim if result is some(better) { may_replace(@day, @terms, start, better) }

  if not @is_better(start, draft) { return none }
  filled = search.use_spare_time(@day, @goal, draft)
  paid = @terms.drop_unpaid(@day, filled)
  if @is_better(start, paid) { paid } else { none }
}

fn Finder.is_better(self, before: Draft, after: Draft) -> Bool {
  @cost(after).for_vips() < @cost(before).for_vips()
    and (@allowed is :any_that_pay or after.redirections() <= before.redirections())
    and redirections.pays(@day, after, before)
    and after.housed() >= before.housed()
    and @terms.pledge.permits(@day, before, after)
}

// A draft's own cost may be for another goal.
fn Finder.cost(self, draft: Draft) -> Cost {
  price = draft.redirections() * @day.redirect_minutes()
  @goal.total_cost(draft.matching).plus(Cost { minutes: price })
}
