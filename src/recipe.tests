import json
import ./report
import ./rulebook

// For a referee that stands in for the workday.
pub fn seed_in(recipe: Recipe) -> u64 { recipe.seed }

// The release in which repairs started from 09:00 to 16:00 gave these repairs and penalties.
test "a night that an older release drew is played again to the second" {
  (seed, saved, penalty) = each(
    (1, `{"car":"B","from":"15:35:00","until":"16:50:00"}`, 1_699_433),
    (2, `{"car":"D","from":"13:00:00","until":"14:55:00"}`, 1_724_081),
    (3, `{"car":"C","from":"15:10:00","until":"16:25:00"}`, 1_593_248),
  )

  repair = json.decode<RepairRecord>(saved)
  replayed = report.make(rulebook.house, Recipe(u64(seed), repair).workday())
  expect replayed.repair == repair and replayed.waits.penalty == penalty
}
