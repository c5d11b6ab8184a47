// The card that tells the story of whatever has been picked out.
import icons { Icon }
import ../picture/spotlight { Subject }
import ../rules/calendar
import ../rules/family
import ../rules/growth
import ../rules/woods
import ../state/viewing
import ../state/visit
import ./bat_story { BatStory }
import ./double_clicks { TreeButton }

pub view Card(subject: Subject) {
  <aside class="panel story">
    <button class="ghost small icon close" aria-label="Close" on.click={viewing.pick(none)}>
      <Icon name={icons.x}/>
    </button>
    match subject {
      :bat(id) => <BatStory id={id}/>
      :tree(id) => <TreeStory id={id}/>
    }
  </aside>
}

view TreeStory(id: Size) {
  live tree = visit.pasture.woods.trees[id]
  live ripe = visit.pasture.woods.ripe[id]
  live is_grown = growth.is_grown(@tree, visit.pasture.night())
  live descendants = family.descendants(visit.pasture.woods.trees, id).size

  (name, date) = (@tree.fruit.name, calendar.date_of(@tree.born))

  <h2 class="fruit-{name}">
    match @tree.origin {
      :old_growth => "An old {name}"
      :planted => "Her {name}"
      :wild(_, _) => "A wild {name}"
    }
  </h2>
  <p>
    match @tree.origin {
      :old_growth => "It stood here before the pasture was cleared."
      :planted => "She planted it in {date}."
      :wild(carrier, seed) => {
        "Bat {carrier + 1} ate from "
        <TreeButton class="link" on.pick={viewing.pick(:tree(seed.parent))}>
          "its parent"
        </TreeButton>
        " and dropped the seed here in {date}."
      }
    }
  </p>
  if woods.is_planted(@tree) {
    <p>"She mows around it, so no seed takes root within {woods.glade_meters} m."</p>
  }
  <p>
    if @is_grown {
      "It has {@ripe.with_noun("ripe fruit", "ripe fruits")}, and {@descendants.with_noun("descendant", "descendants")}."
    } else {
      "It's too young to bear."
    }
  </p>
}
