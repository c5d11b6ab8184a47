// The restorer's basket of saplings, and the choice of which kind to plant next.
import ../rules/calendar { Season }
import ../rules/fruit { Fruit }
import ../state/aiming
import ../state/viewing
import ../state/visit

pub view Basket() {
  live season = calendar.season_of(visit.pasture.night())

  <section class="panel basket" aria-label="Saplings">
    <p class="advice">
      if visit.saplings_left > 0 {
        <strong>"{visit.saplings_left.with_noun("sapling", "saplings")} left. "</strong>
        if aiming.is_land_drawn and not viewing.has_card {
          "Tap to plant, and draw the bats across. They smell fruit up to the gold line."
        }
      } else {
        "The nursery sends another sapling in spring."
      }
    </p>
    <div class="kinds">
      for kind in Fruit.all { <Kind kind={kind} now={@season}/> }
      <label class="handover">
        <input
          type="checkbox"
          role="switch"
          checked={visit.is_left_to_her}
          on.change={visit.leave_to_her(checked)}
        />
        "Leave it to her"
      </label>
    </div>
  </section>
}

// A button with a bar for each night of the year, as tall as the crop on that night.
view Kind(kind: Fruit, now: Season) {
  <button
    class="plain kind fruit-{kind.name}"
    aria-pressed={viewing.outlook.sapling == kind}
    data-tip={habits_of(kind)}
    on.click={viewing.choose_sapling(kind)}
  >
    {kind.title}
    <span class="year" aria-hidden="true">
      for season in 0..calendar.nights_per_year {
        <i
          class.now={season == now}
          style.height="{2 + kind.ripeness(season) * kind.crop / 50}px"
        ></i>
      }
    </span>
  </button>
}

fn habits_of(kind: Fruit) -> Text {
  bearing = if kind == :fig {
    "A small crop all year"
  } else {
    "Ripest in {calendar.season_name(kind.peak)}"
  }

  "{bearing}. Its seedlings bear in {kind.nights_to_bear} nights."
}
