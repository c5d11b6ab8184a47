// The restorer's notebook: her saplings, how the pasture has come on, and the ways back.
import icons { Icon }
import widgets/dialog
import ../rules/calendar
import ../rules/family
import ../rules/notes { Comparison, Keep }
import ../rules/tries { Bookmark, Try }
import ../state/viewing
import ../state/visit
import ./chart { Chart }
import ./double_clicks { TreeButton }

// No time passes while it's open.
pub var is_open = false

pub fn open() { @is_open = true }

fn close() { @is_open = false }

fn show_tree(id: Size) {
  close()
  viewing.pick(:tree(id))
}

fn go_back(to: Bookmark, kept: Keep) {
  visit.go_back(to, kept)
  close()
}

fn switch_tries() {
  visit.switch_tries()
  close()
}

pub view Notebook() {
  // Where the visitor is going back to, while they're being asked which try to keep.
  var going_to: Bookmark? = none

  fn ask_to_go_back(to: Bookmark) {
    if visit.her_notes.earlier is none { go_back(to, :current) } else { @going_to = to }
  }

  <dialog.Dialog class="notebook" aria-label="Notebook" on.close={close()}>
    <header>
      <h2 tabindex="-1" autofocus>"Her notebook"</h2>
      <button class="ghost small icon" aria-label="Close the notebook" on.click={close()}>
        <Icon name={icons.x}/>
      </button>
    </header>
    <Results/>
    <section aria-label="Her saplings">
      if visit.her_notes.current.plantings.is_empty() {
        <p class="muted">"Nothing has been planted yet."</p>
      }
      <ol class="saplings">
        for place, tree in visit.her_notes.current.saplings() key place {
          <Sapling place={place} id={tree} on.go_back={ask_to_go_back(:before(place))}/>
        }
      </ol>
      <button class="small" on.click={ask_to_go_back(:start)}>"Back to the start"</button>
    </section>
  </dialog.Dialog>
  if @going_to is some(to) and visit.her_notes.earlier is some(earlier) {
    <dialog.AlertDialog class="keeping" aria-label="Which try to keep" on.close={@going_to = none}>
      <h2>"Which try do you want to keep?"</h2>
      <p>"The notebook has room for one earlier try. The other will be forgotten."</p>
      <Offer
        label="Keep this try"
        offered={visit.her_notes.current}
        on.keep={go_back(to, :current)}
      />
      <Offer label="Keep the earlier try" offered={earlier} on.keep={go_back(to, :earlier)}/>
      <button autofocus on.click={@going_to = none}>"Cancel"</button>
    </dialog.AlertDialog>
  }
}

view Results() {
  live current = visit.her_notes.current

  <section aria-label="Results">
    <Chart current={@current.now.surveys} earlier={visit.her_notes.earlier?.now.surveys else []}/>
    <dl class="meetings">
      <div><dt>"The forests met"</dt><dd>{meeting_of(@current)}</dd></div>
      if visit.her_notes.earlier is some(earlier) {
        <div><dt>"On the earlier try"</dt><dd>{meeting_of(earlier)}</dd></div>
      }
    </dl>
    if visit.her_notes.comparison() is some(compared) {
      <p class="comparison">{describe(compared)}</p>
      <button class="small" on.click={switch_tries()}>"Switch tries"</button>
    }
  </section>
}

view Sapling(place: Size, id: Size, on.go_back) {
  live tree = visit.pasture.woods.trees[id]
  live descendants = family.descendants(visit.pasture.woods.trees, id).size

  <li class="fruit-{@tree.fruit.name}">
    <TreeButton class="plain sapling" on.pick={show_tree(id)}>
      <strong>"{place + 1}. {@tree.fruit.title}"</strong>
      <span>{@descendants.with_noun("descendant", "descendants")}</span>
      <small>{calendar.date_of(@tree.born)}</small>
    </TreeButton>
    <button class="small" aria-label="Go back to sapling {place + 1}" on.click={on.go_back()}>
      "Go back"
    </button>
  </li>
}

view Offer(label: Str, offered: Try, on.keep) {
  saplings = offered.plantings.size.with_noun("sapling", "saplings")
  (shade, date) =
    (offered.now.latest_survey().shaded_percent, calendar.date_of(offered.now.pasture.night()))

  <button class="offer" on.click={on.keep()}>
    <strong>{label}</strong>
    <small>"{saplings}, and {shade}% shaded by {date}"</small>
  </button>
}

fn meeting_of(told: Try) -> Text {
  told.now.night_of(:joined).map(calendar.date_of) else "not yet"
}

fn describe(compared: Comparison) -> Text {
  date = calendar.date_of(compared.night)
  "By {date}: {compared.current}% shaded, against {compared.earlier}% on the earlier try."
}
