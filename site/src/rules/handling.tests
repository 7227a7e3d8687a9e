import ./fixtures { small_ranch }
import ./ranch { Ranch }
import ./sorting { sort_herd }

expect head_by_trips(sort_herd(small_ranch())) == [6, 4]
expect head_by_trips(sort_herd(Ranch { ..small_ranch(), groups: [] })).is_empty()

expect trips_in_listed_order([5, 60, 0, 10, 20, 50, 3, 25]) == 173 + 108 + 78
expect trips_in_listed_order([2, 2, 3, 3]) == 10 + 6
expect trips_in_listed_order([9]) == 0
expect trips_in_listed_order([]) == 0
