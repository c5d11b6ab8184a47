// A saved pasture has to be grown again before it can be shown.
import widgets/toasts
import ../rules/saves { Regrowth }
import ./keeping
import ./visit

pub var is_under_way = keeping.load() is not none
pub var percent_done = 0

pub fn give_up() { @is_under_way = false }

task reopen {
  run while @is_under_way

  await regrow(keeping.load() else "") catch _ {
    toasts.show("The saved pasture couldn't be opened.", kind: :warning, duration: 9s)
  }

  @is_under_way = false
}

// It rests after each night, so that the page can show its progress and hear Start over.
fn regrow(saved: Str) {
  var regrowth = Regrowth(saved)
  loop {
    if regrowth.advance() is some(whole) { return visit.resume(whole) }
    @percent_done = regrowth.percent_done()
    await sleep(1ms)
  }
}
