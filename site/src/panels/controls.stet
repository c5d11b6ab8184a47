// The buttons and keys that set the pace, choose what to watch, start over, and open the notebook
// and the help.
import icons { Icon }
import extra/gestures
import widgets/dialog
import widgets/shortcuts { Command }
import ../rules/woods
import ../state/aiming
import ../state/clock { Pace }
import ../state/viewing
import ../state/visit
import ./notebook

type Order =
  | pause
  | slower
  | faster
  | follow
  | rounds
  | notebook
  | aim(across: Int, down: Int)
  | tap
  | close
  | help

const commands: List<Command<Order>> = [
  Command { id: :pause, label: "Pause or play", keys: "p" },
  Command { id: :slower, label: "Slower", keys: "s" },
  Command { id: :faster, label: "Faster", keys: "f" },
  Command { id: :follow, label: "Follow a bat", keys: "b" },
  Command { id: :rounds, label: "Show every round", keys: "r" },
  Command { id: :notebook, label: "Open the notebook", keys: "n" },
  Command { id: :aim(-2, 0), label: "Move the cross left", keys: "shift+left" },
  Command { id: :aim(2, 0), label: "Move the cross right", keys: "shift+right" },
  Command { id: :aim(0, -2), label: "Move the cross up", keys: "shift+up" },
  Command { id: :aim(0, 2), label: "Move the cross down", keys: "shift+down" },
  Command { id: :tap, label: "Tap at the cross", keys: "t" },
  Command { id: :close, label: "Close the card", keys: "escape" },
  Command { id: :help, label: "How it works", keys: "?" },
]

var listener = shortcuts.Listener()
var shows_help = false

pub fn press(event: KeyEvent) {
  order = @listener.press(event, commands) else return move_view(event)
  match order {
    :pause => clock.toggle_pause()
    :slower => clock.play_at(if clock.pace == :years { :seasons } else { :nights })
    :faster => clock.play_at(if clock.pace == :nights { :seasons } else { :years })
    :follow => viewing.follow_a_bat()
    :rounds => viewing.toggle_rounds()
    :notebook => notebook.open()
    :aim(across, down) => aiming.move_cross(across, down)
    :tap => if not event.repeat { aiming.tap_at_cross() }
    :close => viewing.pick(none)
    :help => @shows_help = true
  }
}

// No control has a use for the keys that pan and zoom, so they work wherever the focus is.
fn move_view(event: KeyEvent) {
  (key, lens) = (KeyEvent { ..event, target_is_self: true }, viewing.outlook.lens)
  if gestures.key(key, lens.width, lens.height) is some(motion) { viewing.move_view(motion) }
}

pub action ask_to_start_over() {
  skip if running

  if await dialog.confirm(
    "Start over on a new pasture?",
    "These trees will be lost, and so will any earlier try.",
    accept: "New pasture",
  ) {
    visit.start_over()
  }
}

pub view Controls() {
  <section class="panel controls" aria-label="Controls">
    <button class="ghost small" on.click={viewing.follow_a_bat()}>"Follow a bat"</button>
    <button
      class="ghost small"
      aria-pressed={viewing.outlook.shows_rounds}
      data-tip="Every round: amber for the west cave, and blue for the east"
      on.click={viewing.toggle_rounds()}
    >
      "Rounds"
    </button>
    <button class="ghost small jotter" aria-label="Notebook" on.click={notebook.open()}>
      <Icon name={icons.notebook_pen}/>
      <span>"Notebook"</span>
    </button>
    <Tool
      label={if clock.is_paused { "Play" } else { "Pause" }}
      icon={if clock.is_paused { icons.play } else { icons.pause }}
      on.use={clock.toggle_pause()}
    />
    for pace in Pace.all {
      <button class="ghost small" aria-pressed={clock.pace == pace} on.click={clock.play_at(pace)}>
        "{pace.speed}×"
      </button>
    }
    <Tool label="Start over" icon={icons.rotate_ccw} on.use={ask_to_start_over()}/>
    <Tool label="How it works" icon={icons.info} on.use={@shows_help = true}/>
  </section>
  if @shows_help { <Help/> }
}

view Tool(label: Str, icon: icons.Drawing, on.use) {
  <button class="ghost small icon" aria-label={label} data-tip={label} on.click={on.use()}>
    <Icon name={icon}/>
  </button>
}

view Help() {
  <dialog.Dialog class="help" aria-label="About this world" on.close={@shows_help = false}>
    // Otherwise the last button would get the focus, and a short window would scroll down to it.
    <h2 tabindex="-1" autofocus>"How it works"</h2>
    <p>
      "The restorer wants to fill this pasture with trees, but she'll only ever have nine saplings. "
      "The bats have to plant the rest."
    </p>
    <p>
      "Each bat flies a round of fruit trees all night. On some nights it tries a small change, and "
      "keeps that only if it got more fruit for the distance. It always drops a new stop that gave it "
      "nothing. It finds a new tree by smelling it from a stop that it already makes, so plant "
      "stepping stones."
    </p>
    <p>
      "The beads behind a bat are the seeds inside it. They fall in the order that they were "
      "swallowed, and take root best where many fall together. Crowded trees bear little, so the "
      "bats keep moving outward."
    </p>
    <p>
      "She mows a glade around each of her trees, so no seed takes root within {woods.glade_meters} m "
      "of its trunk. Trees that already stand there stay, and a sapling may go in another's glade. "
      "Left to herself, she may keep her last sapling until it can join the forests."
    </p>
    <p>
      "Tap a tree to see its family, or pause and tap a bat. The view keeps it in sight until you "
      "move it yourself. Scroll or pinch to zoom, and drag to look around. "
      "On a keyboard, + and − zoom, the arrows look around, and 0 shows it all."
    </p>
    <p>
      "A followed bat's stops are numbered, on its card and on the land. White lines are its round, "
      "gold ones are new tonight, and faint ones are left out."
    </p>
    <p>
      "Her notebook lists the saplings and charts the shade. From there you can go back to just "
      "before any sapling, or to the start, and try another plan. What you leave becomes the earlier "
      "try: a second line on the chart, and hollow marks on the land. You can switch between the two."
    </p>
    <p>
      "Once you've planted, gone back or started over, this browser keeps both tries, and saves them "
      "at each planting and each dusk. Start over forgets them."
    </p>
    <shortcuts.Sheet commands={commands}/>
    <button on.click={@shows_help = false}>"Back to the bats"</button>
  </dialog.Dialog>
}
