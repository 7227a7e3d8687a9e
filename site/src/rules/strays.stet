// The animals that aren't where the plan has them.
import time { Date }
import ./animal { tag_order }
import ./herd { Herd }
import ./sorting { Sorting }
import ./tally { Spot, Tally }

// An animal's route is each pen whose sheet lists it, and then the group that it counts in.
pub fn is_stray(tally: Tally, sorting: Sorting, tag: Str, spot: Spot) -> Bool {
  match spot {
    :pen(number) => not sorting.plan.passes.any(pass => pass.pen == number and pass.calls.has(tag))
    :group(index) => tally.group_of(tag, sorting) != index
    :aside => true
    :missing => false
  }
}

// The strays and the missing, by place and then by tag.
pub fn to_put_right(tally: Tally, sorting: Sorting) -> List<Text> {
  claim every tag: Text {
    result.has(tag)
      == (tally.spots.get(tag) is some(spot)
        and (spot == :missing or is_stray(tally, sorting, tag, spot)))
  }

  astray =
    tally.spots.filter((tag, spot) => spot == :missing or is_stray(tally, sorting, tag, spot))
  astray.keys().sorted_by(tag => (place_order(tally.spots[tag]), tag_order(tag)))
}

fn place_order(spot: Spot) -> (Int, Int) {
  match spot {
    :pen(number) => (0, number)
    :group(index) => (1, index)
    :aside => (2, 0)
    :missing => (3, 0)
  }
}

// Those that aren't in their groups yet. `in_pens` leaves out the strays.
pub data Unsorted { strays: Int, missing: Int, in_pens: Int }

pub fn count_unsorted(tally: Tally, sorting: Sorting) -> Unsorted {
  // If it counts none, every animal stands in its own group or has been left in another.
  claim (result.strays + result.missing + result.in_pens == 0) == every tag, spot in tally.spots {
    tally.left_there.has(tag)
      or (sorting.seats.get(tag) is some(seat) and spot == :group(seat.group))
  }

  Unsorted {
    strays: tally.spots.count((tag, spot) => is_stray(tally, sorting, tag, spot)),
    missing: tally.spots.count((_, spot) => spot == :missing),
    in_pens: tally.spots.count(
      (tag, spot) => spot is :pen(_) and not is_stray(tally, sorting, tag, spot)
    ),
  }
}

// Those that stand in a sale group while they're waiting on `day`, in counting order.
pub fn waiting_in_sales(tally: Tally, herd: Herd, sorting: Sorting, day: Date) -> List<Text> {
  claim every tag: Text {
    result.has(tag)
      == (herd.animals.get(tag) is some(animal)
        and animal.is_waiting(day)
        and tally.spots.get(tag) is some(:group(index))
        and sorting.mobs.get(index) is some(mob)
        and mob.is_sale)
  }

  waiting = herd.animals.filter((tag, animal) => {
    tally.spots.get(tag) is some(:group(index))
      and (sorting.mobs.get(index)?.is_sale else false)
      and animal.is_waiting(day)
  })

  waiting.keys().sorted_by(tag => tag_order(tag))
}
