// The page: it steps the world 60 times a second, and draws it on each frame.
import gpu
import graphics
import widgets/dialog
import widgets/toasts
import widgets/tooltips
import ./double_clicks
import ./keeping
import ./panels/basket { Basket }
import ./panels/card { Card }
import ./panels/controls
import ./panels/notebook { Notebook }
import ./panels/progress { Progress }
import ./panels/stage
import ./panels/stop_numbers { StopNumbers }
import ./panels/waiting { Waiting }
import ./picture/scene
import ./rules/notes { Notes }
import ./visit

// A pasture can't be brought back, so the visitor has to agree to lose it.
claim before visit.start_over() { dialog.confirm returned true }
claim before keeping.forget() { dialog.confirm returned true }

// The visitor plants in no way but by a tap, which needs land that they can see.
claim never uses Notes.plant except [visit.tap]

var has_gpu: Bool? = none

// A browser may take its GPU away, as after a long sleep. The world isn't kept there, so it lasts.
task find_gpu {
  loop {
    @has_gpu = await gpu.start()
    if @has_gpu == true {
      await gpu.lost()
      @has_gpu = none
    }

    await sleep(2s)
  }
}

task play {
  run while @has_gpu == true and stage.screen is some(canvas)

  on_exit(() => visit.set_land_drawn(false))
  var last_frame = await Window.next_frame()
  loop {
    now = await Window.next_frame()

    // A hidden tab gets no frames, so the gap is limited.
    visit.pass_time(min((now - last_frame) / 1000.0, 0.25))
    last_frame = now

    // The card may have grown with what has just happened, so it's measured once it shows that.
    if visit.watched is not none { await next_draw() }
    if visit.watched is some(subject) { visit.keep_in_sight(subject, stage.covers()) }
    graphics.resize_to_display(canvas)
    scene.draw(canvas, visit.pasture, visit.her_notes.marks(), visit.outlook)
    visit.set_land_drawn(true)
  }
}

view Page() {
  <main
    class="dark"
    on.keydown={if not visit.is_reopening { controls.press(event) }}
    on.pointerup={double_clicks.lift(event)}
  >
    if visit.is_reopening {
      <Waiting percent={visit.percent_regrown}/>
    } else {
      <stage.Stage/>
      if visit.outlook.subject is some(:bat(id)) { <StopNumbers id={id}/> }
      <Progress/>
      <controls.Controls/>
      if visit.has_more_to_plant { <Basket/> }
      if visit.outlook.subject is some(subject) { <Card subject={subject}/> }
      if visit.shows_notebook { <Notebook/> }
    }
    <dialog.ConfirmDialog/>
    <toasts.ToastList/>
    <tooltips.Tooltips/>
    if @has_gpu == false and not visit.is_reopening {
      <p class="alert">"This page needs a browser with WebGPU."</p>
    }
  </main>
}
