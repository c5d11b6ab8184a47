// The title, the date, and how far the restoration has come.
import ../rules/calendar
import ../rules/woods
import ../state/visit

pub view Progress() {
  live night = visit.pasture.night()
  live wild_trees = visit.pasture.woods.trees.count(woods.is_wild)
  live bats = visit.pasture.bats.size

  <header class="panel progress">
    <h1>"The Orchard Bats Plant"</h1>
    <p class="date">{calendar.date_of(@night)}</p>
    <dl>
      <div><dt>"wild trees"</dt><dd>{@wild_trees}</dd></div>
      <div><dt>"shaded"</dt><dd>"{visit.progress.shaded_percent}%"</dd></div>
      <div>
        <dt>"widest gap"</dt>
        <dd>
          if visit.progress.gap == 0 { "none" } else { "{visit.progress.gap} m" }
        </dd>
      </div>
      <div><dt>"bats cross"</dt><dd>"{visit.progress.crossing} of {@bats}"</dd></div>
    </dl>
  </header>
}
