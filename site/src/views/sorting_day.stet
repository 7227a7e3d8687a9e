// The day that ages and waiting periods are worked out for.
import locale
import time { Date }
import ../state
import ../under_way
import ./refusing { try_change }

fn set_day(day: Date) -> ignorable Bool { try_change(ranch => ranch.day = day) }

pub view DayField() {
  var typed: Date? = state.ranch.day

  task follow_the_ranch {
    restart on state.ranch.day

    @typed = state.ranch.day
  }

  <label>
    "Sorting day"
    <input
      type="date"
      disabled={under_way.is_under_way}
      value={edit @typed}
      on.change={
        // A year that's being typed goes through 2, 20 and 202 on its way.
        if @typed is some(day) and day.year >= 1000 and not set_day(day) {
          @typed = state.ranch.day
        }
      }
      on.blur={@typed = state.ranch.day}
    />
  </label>
}

// A plan for a later day may sell an animal that's still waiting today, so it's never left unsaid.
pub live day_warning = warning_for(state.ranch.day, state.today)

fn warning_for(day: Date, today: Date) -> Text? {
  if day == today { return none }
  if day < today {
    return "This plan is for {locale.date(day)}, which has passed."
  }

  "This plan is for {locale.date(day)}. "
    + "Don't sell from it before then, since some animals may still be waiting."
}

pub view DayNotice() {
  warning = @day_warning else return

  <div class="alert warning notice day-notice">
    <p>{warning}</p>
    <button
      class="small screen-only"
      disabled={under_way.is_under_way}
      on.click={set_day(state.today)}
    >
      "Sort today"
    </button>
  </div>
}
