// Chooses the cleaning lists.
import ./drafts { Day, Draft, Goal }
import ./spare_time

pub fn best_draft(day: Day) -> Draft {
  promises = day.draft(Goal.promises(day.demand), day.standing)
  goal = Goal.everyone(day.demand, promises.matching)
  day.draft(goal, spare_time.fill(day, promises.lists))
}
