// Plays the plan through, so that the crew can see the day before they do it.
import icons { Icon }
import extra/zoomable { Zoomable }
import ../state
import ./drawing { YardDrawing }
import ./map { map_of }
import ./rehearsal { routes_for }

const steps_in_a_pass = 1000
const ms_for_a_pass = 8000.0

// Draw this only for a plan that has a pass, with a key that changes when the plan does.
pub view Yard() {
  var time = 0.0
  var is_playing = false
  live plan = state.sorting.plan
  live map = map_of(@plan)
  live routes = routes_for(state.ranch.herd.animals.values(), @plan, @map)
  live end = F64(@plan.passes.size)

  task play {
    run while @is_playing

    var last_frame = await Window.next_frame()
    while @time < @end {
      now = await Window.next_frame()

      // A hidden tab gets no frames, so a long gap isn't made up for.
      @time = min(@end, @time + min(now - last_frame, 250.0) / ms_for_a_pass)
      last_frame = now
    }

    @is_playing = false
  }

  fn play_or_pause() {
    if @time >= @end { @time = 0.0 }
    @is_playing = not @is_playing
  }

  <section class="yard panel screen-only" aria-label="Rehearsal">
    <div class="controls">
      <button on.click={play_or_pause()}>
        if @is_playing {
          <Icon name={icons.pause}/>"Pause"
        } else {
          <Icon name={icons.play}/>"Rehearse"
        }
      </button>
      <input
        type="range"
        aria-label="How far the sorting has got"
        min="0"
        max={@plan.passes.size * steps_in_a_pass}
        value={(@time * F64(steps_in_a_pass)).to_int() else 0}
        on.input={
          @is_playing = false
          @time = F64(value) / F64(steps_in_a_pass)
        }
      />
      <p class="stage" role="status">{stage(@time, @plan.passes.size)}</p>
    </div>
    <Zoomable label="The yard"><YardDrawing map={@map} routes={@routes} time={@time}/></Zoomable>
  </section>
}

fn stage(time: F64, passes: Int) -> Text {
  if time <= 0.0 { return "Ready to start" }
  if time >= F64(passes) { return "All sorted" }
  "Pass {time.floor().to_int_clamped(0, passes) + 1} of {passes}"
}
