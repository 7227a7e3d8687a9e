import ./fixtures { today }
import ./sorting { sort_herd }

test "the sample has seven groups, a full truck and animals held from both sales" {
  sorting = sort_herd(sample_ranch(today))
  expect sorting.mobs.size == 7 and sorting.mobs.all(mob => not mob.animals.is_empty())
  expect sorting.plan.passes.size == 3
  expect not sorting.mobs[0].left_off.is_empty()
  expect not sorting.mobs[0].held.is_empty() and not sorting.mobs[1].held.is_empty()
}
