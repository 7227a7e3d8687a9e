// What the Groups screen shows of the plan. A field is saved as a press elsewhere begins, and
// showing the new plan then would move the press's target from under it. So that waits for its end.
import ../rules/group { Group }
import ../rules/sorting { Sorting }
import ../state

// A finger's click comes after it has lifted, if it comes at all.
const longest_wait_for_a_click = 400ms

var is_pressed = false
var kept: (List<Group>, Sorting)? = none

pub live groups: List<Group> = @kept?.0 else state.ranch.groups
pub live sorting: Sorting = @kept?.1 else state.sorting

// Call this before saving a field.
pub action keep_through_any_press() {
  restart if running

  @kept = (@groups, @sorting)

  // A field can be saved just before the press that ended its typing is heard.
  await sleep(0ms)
  if not @is_pressed { @kept = none }
}

pub view PressWatcher() {
  task watch {
    loop {
      await Window.wait_for(["pointerdown"])
      follow_the_press()
    }
  }
}

action follow_the_press() {
  restart if running

  @is_pressed = true
  await race(() => wait_for_an_end(), () => wait_out_the_click())
  (@is_pressed, @kept) = (false, none)
}

// A select's list or the browser's menu may take the pointer, and the page then misses its release.
fn wait_for_an_end() {
  await Window.wait_for(["click", "pointercancel", "contextmenu", "input", "keydown"])
}

fn wait_out_the_click() {
  await Window.wait_for(["pointerup"])
  await sleep(longest_wait_for_a_click)
}
