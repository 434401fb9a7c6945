// Takes the draft that a stage's search has found, and makes it fit to publish. Both stages call
// `tidy` and then `finish`.
import ./days { Day }
import ./drafts { Draft }
import ./goals { Goal }
import ./last_look
import ./terms { Terms }
import ./vip_marks { harm, no_harm }
import ./vips

pub data Ending {
  day: read Day,
  terms: read Terms,

  // The lists on which the search for promises stopped. It has tried every move and handover on
  // them, which is too slow to do twice.
  dead_end: [List<Size>],
}

// Takes back the redirections that don't pay, and then gets the VIPs sooner rooms.
pub fn Ending.tidy(self, found: Draft) -> Draft {
  proved require found.is_valid(@day) and @terms.pledge.holds(@day, found)
  claim @terms.are_met_by(@day, result)

  vips.hurry(@day, @terms, @terms.drop_unpaid(@day, found), :any_that_pay)
}

// Takes a last look, and then undoes any harm that the VIPs' marks did. With VIPs in the lobby,
// `unmarked` is this stage's finished draft for the hotel without their marks.
pub fn Ending.finish(self, tidied: Draft, unmarked: Draft?) -> Draft {
  proved require @terms.are_met_by(@day, tidied)
  claim @terms.are_met_by(@day, result)

  reviewed = @review(tidied)
  if unmarked is some(other) { @undo_harm(reviewed, other) } else { reviewed }
}

// Makes the changes that the last look finds, until there are none. That gives rules 16 and 17.
fn Ending.review(self, start: Draft) -> Draft {
  proved require @terms.are_met_by(@day, start)
  claim @terms.are_met_by(@day, result)

  var draft = copy start

  // Each pass keeps more promises, redirects fewer attendants, or else does better by the order in
  // which rooms are shared. So this ends.
  while @next_change(draft) is some(better) {
    draft = @terms.drop_unpaid(@day, better)

    // A rival's lists weren't chosen with the VIPs in mind. If hurrying them could redirect the
    // attendant again, the loop might not end.
    if draft.redirections() < better.redirections() {
      draft = vips.hurry(@day, @terms, draft, :no_more)
    }
  }

  draft
}

fn Ending.next_change(self, draft: Draft) -> Draft? {
  claim if result is some(better) { better.is_valid(@day) and @terms.pledge.holds(@day, better) }

  if last_look.make_free_change(@day, @terms.pledge, draft) is some(better) { return better }
  if draft.lists == @dead_end { return none }
  last_look.keep_another_promise(@day, @terms.pledge, draft)
}

// Returns `found` if it does as well as `unmarked`. Otherwise it goes on from that draft's lists,
// as far as the terms allow.
fn Ending.undo_harm(self, found: Draft, unmarked: Draft) -> Draft {
  proved require @terms.are_met_by(@day, found)
  claim @terms.are_met_by(@day, result)

  var best = copy found
  if harm(@day, unmarked, best) == no_harm { return best }

  shared = Draft(@day, Goal.comparing(@day), unmarked.lists)
  if not @terms.pledge.is_honored_by(@day, shared) { return best }
  paid = @terms.drop_unpaid(@day, shared)

  // Hurrying a VIP's room may house one more party instead, so the lists are tried without it too.
  for start in [vips.hurry(@day, @terms, paid, :any_that_pay), paid] {
    draft = @review(start)
    if harm(@day, unmarked, draft) < harm(@day, unmarked, best) { best = draft }
    if harm(@day, unmarked, best) == no_harm { return best }
  }

  best
}
