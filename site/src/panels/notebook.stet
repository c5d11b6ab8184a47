// The restorer's notebook: her saplings, and how the pasture has come on.
import icons { Icon }
import widgets/dialog
import ../rules/calendar
import ../rules/family
import ../rules/tries { Try }
import ../visit
import ./chart { Chart }

pub view Notebook() {
  live current = visit.current

  <dialog.Dialog class="notebook" aria-label="Notebook" on.close={visit.close_notebook()}>
    <header>
      <h2 tabindex="-1" autofocus>"Her notebook"</h2>
      <button
        class="ghost small icon"
        aria-label="Close the notebook"
        on.click={visit.close_notebook()}
      >
        <Icon name={icons.x}/>
      </button>
    </header>
    <section aria-label="Progress">
      <Chart current={@current.now.surveys}/>
      <dl class="meetings">
        <div><dt>"The forests met"</dt><dd>{meeting_of(@current)}</dd></div>
      </dl>
    </section>
    <section aria-label="Her saplings">
      if @current.plantings.is_empty() { <p class="muted">"Nothing has been planted yet."</p> }
      <ol class="saplings">
        for place, tree in @current.saplings() key place { <Sapling place={place} id={tree}/> }
      </ol>
    </section>
  </dialog.Dialog>
}

view Sapling(place: Size, id: Size) {
  live tree = visit.pasture.woods.trees[id]
  live descendants = family.descendants(visit.pasture.woods.trees, id).size

  <li class="fruit-{@tree.fruit.name}">
    <button
      class="plain sapling"
      on.click={
        visit.close_notebook()
        visit.pick(:tree(id))
      }
    >
      <strong>"{place + 1}. {@tree.fruit.title}"</strong>
      <span>{@descendants.with_noun("descendant", "descendants")}</span>
      <small>{calendar.date_of(@tree.born)}</small>
    </button>
  </li>
}

fn meeting_of(told: Try) -> Text {
  told.now.night_of(:joined).map(calendar.date_of) else "not yet"
}
