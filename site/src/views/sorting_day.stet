// The day that ages and waiting periods are worked out for.
import time { Date }
import ../state
import ../under_way
import ./refusing { try_change }

pub fn set_day(day: Date) -> ignorable Bool { try_change(ranch => ranch.day = day) }

pub view DayField() {
  var typed: Date? = state.ranch.day

  task follow_the_ranch {
    restart on state.ranch.day

    @typed = state.ranch.day
  }

  <label>
    "Sorting day"
    <input
      type="date"
      disabled={under_way.is_under_way}
      value={edit @typed}
      on.change={
        // A year that's being typed goes through 2, 20 and 202 on its way.
        if @typed is some(day) and day.year >= 1000 and not set_day(day) {
          @typed = state.ranch.day
        }
      }
      on.blur={@typed = state.ranch.day}
    />
  </label>
}
