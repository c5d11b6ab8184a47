// The seeds that a bat is carrying. They leave in the order that they were swallowed.
import ./fruit { Fruit }

// `parent` is the tree that it was eaten from, and `number` is how many seeds the same bat had
// swallowed before it. It can't leave the bat until the tick `due`.
pub data Seed { fruit: Fruit, parent: Size, number: Int, due: Int }

pub type Gut { pub readonly seeds: List<Seed> = [], pub readonly dropped: Int = 0 }
  // What's inside is just the seeds that were swallowed last, oldest first.
  claim @dropped >= 0
  claim every place in 0..@seeds.size { @seeds[place].number == @dropped + place }
  claim every method { keeps_its_queue(old self, self) }

// Each seed that was inside has either come out in its turn, or still has its place in the line.
pub spec fn keeps_its_queue(was: Gut, now: Gut) -> Bool {
  was.dropped <= now.dropped and every seed in was.seeds {
    seed.number < now.dropped or now.seeds.get(seed.number - now.dropped) == seed
  }
}

pub fn Gut.new() -> Gut { Gut {} }

pub fn Gut.swallow(edit self, fruit: Fruit, parent: Size, due: Int) {
  claim @seeds.size == old @seeds.size + 1 and @seeds[..old @seeds.size] == old @seeds
  claim @seeds.last() is some(seed) and (seed.fruit, seed.parent, seed.due) == (fruit, parent, due)
  claim @dropped == old @dropped

  @seeds.push(Seed { fruit, parent, number: @dropped + @seeds.size, due })
}

// Lets the oldest seed out, if it's due. A quick seed that's behind a slow one has to wait.
pub fn Gut.pass(edit self, now: Int) -> Seed? {
  claim (result is not none) == (old @seeds.first() is some(oldest) and oldest.due <= now)
  claim if result is none { identical(self, old self) }
  claim if result is some(seed) { [seed] + @seeds == old @seeds }

  // The nth seed to come out is the nth that went in.
  claim if result is some(seed) { seed.number == old @dropped and @dropped == old @dropped + 1 }

  if (try @seeds.first()).due > now { return none }
  @dropped += 1
  @seeds.remove(0)
}
