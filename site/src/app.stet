// The page: it steps the world 60 times a second, and draws it on each frame.
import gpu
import graphics
import widgets/dialog
import widgets/toasts
import widgets/tooltips
import ./panels/basket { Basket }
import ./panels/card { Card }
import ./panels/controls
import ./panels/double_clicks
import ./panels/notebook { Notebook }
import ./panels/progress { Progress }
import ./panels/stage
import ./panels/stop_numbers { StopNumbers }
import ./panels/waiting { Waiting }
import ./picture/scene
import ./rules/notes { Notes }
import ./state/aiming
import ./state/clock
import ./state/keeping
import ./state/reopening
import ./state/viewing
import ./state/visit

// A pasture can't be brought back, so the visitor has to agree to lose it.
claim before visit.start_over() { dialog.confirm returned true }
claim before keeping.forget() { dialog.confirm returned true }

// The visitor plants in no way but by a tap, which needs land that they can see.
claim never uses Notes.plant except [aiming.tap]

var has_gpu: Bool? = none

// A browser may take its GPU away, as after a long sleep. The world isn't kept there, so it lasts.
task find_gpu {
  loop {
    @has_gpu = await gpu.start()
    if @has_gpu == true {
      await gpu.lost()
      @has_gpu = none
    }

    await sleep(2s)
  }
}

task play {
  run while @has_gpu == true and stage.screen is some(canvas)

  on_exit(() => aiming.set_land_drawn(false))
  var last_frame = await Window.next_frame()
  loop {
    now = await Window.next_frame()

    // A hidden tab gets no frames, so the gap is limited.
    pass_time(min((now - last_frame) / 1000.0, 0.25))
    last_frame = now

    // The card may have grown with what has just happened, so it's measured once it shows that.
    if viewing.watched is not none { await next_draw() }
    if viewing.watched is some(subject) { viewing.keep_in_sight(subject, stage.covers()) }
    graphics.resize_to_display(canvas)
    scene.draw(canvas, visit.pasture, visit.her_notes.marks(), viewing.outlook)
    aiming.set_land_drawn(true)
  }
}

fn pass_time(frame_seconds: F64) {
  // No time passes in a pause, but a sapling that's planted then still has to get its lamps.
  seconds = if clock.is_paused or notebook.is_open { 0.0 } else { frame_seconds }
  viewing.fit_window()
  viewing.animate(seconds)
  for _ in 0..clock.advance(seconds) { visit.step() }
  aiming.preview_tap()
}

view Page() {
  <main
    class="dark"
    on.keydown={if not reopening.is_under_way { controls.press(event) }}
    on.pointerup={double_clicks.hear_lift(event)}
  >
    if reopening.is_under_way {
      <Waiting percent={reopening.percent_done}/>
    } else {
      <stage.Stage/>
      if viewing.outlook.subject is some(:bat(id)) { <StopNumbers id={id}/> }
      <Progress/>
      <controls.Controls/>
      if visit.has_more_to_plant { <Basket/> }
      if viewing.outlook.subject is some(subject) { <Card subject={subject}/> }
      if notebook.is_open { <Notebook/> }
    }
    <dialog.ConfirmDialog/>
    <toasts.ToastList/>
    <tooltips.Tooltips/>
    if @has_gpu == false and not reopening.is_under_way {
      <p class="alert">"This page needs a browser with WebGPU."</p>
    }
  </main>
}
