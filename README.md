# The Orchard Bats Plant

This is a small world to watch and to play with in a browser. A bare pasture lies between two scraps of forest, and a restorer has nine saplings to fill it with. Fruit bats have to plant the rest. Each night they fly their rounds of feeding stops, try small changes, and drop seeds on the way. Over the years their flyways come up as avenues and groves, in the colors of five fruits.

## Running it

You need Stet, the language that it's written in, and a browser that has WebGPU. Run this in the project's folder, and open http://127.0.0.1:8080.

    stet run

**Watch her reforest it.** On a first visit she has planted two saplings, and she goes on choosing for herself. Press **16×**, and leave the rest alone. In under half a minute, the page tells you of each sapling that she plants, and gives this news:

1. "A bat has made the far bank part of its round."
2. "The two forests have met. A squirrel could cross without touching the ground."
3. "Half of the pasture is in the shade of trees."

**Then try it yourself.** At 1× a night takes 14 seconds, and a year is eight nights.

1. Press **Start over** for an unplanted pasture, where she waits unless you turn on **Leave it to her**.
2. Choose a fruit, and tap the pasture inside the gold line, which is as far as the bats can smell. A fruit's tip says when it's in season.
3. The line moves out once a bat keeps your tree on its round. Plant the next one farther on, and so lay stepping stones from both forests.
4. Hurry the years until the widest gap is "none". If the plan fails, open the **Notebook**, go back, and try another.

**Follow a bat** shows one bat's round, the change that it's trying, what came of its last flight, and the seeds inside it. **Rounds** shows every round at once. Tap a tree to see which bat brought it, and all of its ancestors and descendants. You can pause, zoom and drag at any time. On a keyboard, Shift and the arrows move a cross, `T` taps there, and `?` lists the other keys.

## What is proved, and what is only tested

    stet prove
    stet test     # This can take 20 minutes, since the GPU is drawn in software.

The proofs are about the world and its saves, apart from the last three rules here. It is only tested that the page shows the world rightly, and that its buttons do what they say. The lie of the land is only tested too: where there's soil or pasture, and which bank a tree is on. Nothing is proved about the drawing, or about the page never panicking.

**Every wild tree comes from one seed that a bat ate and carried.**
- It is proved that a bat gains a seed only by taking ripe fruit at the stop where it has landed, and carries it for at least that fruit's time in the gut. Each wild tree grew from the seed of an older tree of its kind, on soil, right under the bat that dropped it. No two trees have the same seed, and no tree dies or moves.
- It is only tested that a bat lands within 17 meters of the trunk, and that "under" means to the nearest meter.

**Seeds leave a bat in the order that they were swallowed.**
- It is proved that no seed overtakes another.
- It is only tested that bats do drop their seeds, at random moments in flight, and that none goes to bed with more than eight.

**A bat keeps a changed round only if it yielded more food for the distance flown.**
- It is proved that a round changes only as the bat gets home from a trial in which it landed at every stop. It keeps the change just when that gave more fruit for each meter than its flight before, and any new stop gave it some. An old stop may be bare. A tie keeps the old round, and so does a night with no food. A bat that drops a change flies its old round once before it tries another.
- It is proved that a flight counts just the fruits that the bat took on it, and five meters for each tick in the air. A tick is a sixtieth of a second at 1×. A bat that's still out at dusk finishes its flight, and then sleeps until the next dusk.
- It is proved that a trial adds, trades or skips one stop, or swaps two neighbors. A new stop has fruit, and is within scent of the round. A pup starts with the whole round of a well-fed bat of its own cave.
- It is only tested that a tick really moves a bat five meters, and that it always gets where it's going.

**She plants only a few.**
- It is proved that she starts with six saplings and gets one more in each of the next three springs, so there are never more than nine planted trees. A sapling is accepted just when she has one, the spot is pasture, and it has room. No two trunks are less than 24 meters apart.
- It is proved that any spot that she chooses for herself will be accepted, and is within scent of some bat's stop. When she finds that a cave's bats can smell none of her trees, she plants for such a cave first.
- Telling what a cave's bats can smell is only tested. So are whether she finds a spot at all, and all of [When it's left to her](#when-its-left-to-her).

**She mows a glade around each of her trees, so no seed takes root less than 60 meters from one.**
- It is proved that this holds while the pasture is played, from the moment of each planting, whoever chose the spot. A seed that falls in a glade is used up, and one that would otherwise take root does so at 60 meters or more from all of her trees.
- A seed's usual chance of taking root is only tested. So are the glades of the opening's first three nights, which pass before the visitor arrives, and that a hollow mark has none.

**Going back, switching or reopening gives exactly the pasture that there was.** A *try* is one plan for a pasture, and the notebook holds two.
- It is proved that going back gives the try as it was just before that planting, or unplanted at its first dusk. Switching swaps the two whole. A save that opens gives both tries as they were when it was written, with Leave it to her.
- It is proved that a milestone, such as the forests meeting, is news just at the first dusk of its try that has reached it.
- It is only tested that the page saves when it should, and that a save which it wrote does open.

**On one pasture, the same plantings at the same moments grow the same forest.**
- This is proved for two tries in which she began to mow at the same moment. That's the first dusk, except in [saves from before glades](#saves-from-before-glades).

**Each try keeps every other rule by itself, and nothing passes between them.**
- Whatever is proved above holds in each try, whether it was played, gone back to or reopened. It is proved that playing or planting leaves the earlier try as it was, and that going back keeps, whole, the try that was chosen.
- It is proved that the tries are compared at the last dusk that both reached, and that an earlier sapling has a mark just when no sapling stands within 24 meters of it now.

**The figures at the top are taken at each dusk.**
- It is proved that "bats cross" counts the bats of both caves that keep a stop on the far bank.
- It is only tested that the widest gap is that of the best way across, and that seedlings count for neither it nor the shade.

**Until the visitor moves the view, they can see the bat or tree that the card tells of.**
- It is proved that any place which the page finds for it is in the window, and clear of the panels as they were measured. A place that's clear already is kept.
- It is only tested that the page finds one, in windows from 320 by 240, and that it's the nearest. So are measuring the panels and toasts, sliding the land there, and leaving alone a view that the visitor has moved.

**The visitor plants only on land that's drawn.**
- It is proved, on Stet's experimental model of pages, that they can plant only by a tap, and that a tap neither plants nor picks while the page takes the land to be undrawn.
- It is only tested that the page takes it so without WebGPU, and from the loss of the GPU until the next frame, when taps work again.

**Start over asks first.**
- It is proved, on the same model, that it forgets both tries and their save only after the visitor says yes.

These are only tested, on a few worlds, and so is whatever the finer rules add:
- Bats learn to visit a laden tree, whether it's old, planted or wild. Most come to keep a wild stop, and some keep one that grew from their own seed.
- Every bat tries changes, and is nearly always home by dusk.
- Stepping stones fill the middle of the pasture, and one tree that's out of scent doesn't.
- The keyboard can plant, pick, zoom and work the notebook.
- The picture has the stream, trees, fruit, bats, seeds, trails, rounds and landmarks where the world says they are, and the panels show its figures.

## The finer rules

### Planting

- When the visitor plants a sapling, Leave it to her turns off. The basket goes away while all nine are planted.
- Trees that already stand in a new glade stay, and a sapling may stand in another's glade. Old trees and wild trees have no glade.
- Bats don't know about glades, so a seed still falls there, and is shown falling.

### When it's left to her

She aims to join the forests within five years of the first dusk, and usually does in the fourth. She misses on about one unplanted pasture in 30,000, or one in 90 if she's handed it five nights late. Glades can leave a few meters open for years, so she holds her last sapling back.

- In years 1 to 5, she keeps it until it would join the forests by the end of year 5, or until they're sure to meet by then without it.
- In year 6, she keeps it until her first turn at which she finds a spot that leaves them joined at the next dusk. Any spot does if they've met.
- From year 7, she plants it anyway.

### Taps and double-clicks

- A tap picks the tree whose leaves are on top there, and a card's bright trees are on top of the rest. In a pause, it picks a bat that's flying over them. Between leaves, it picks the nearest trunk whose crown or ground it's in. So it plants only on open ground.
- A tap doesn't plant while a card is open. The gold line is left out then, and so are a new sapling's rings of scent. The small ring where a seed takes root still shows.
- The basket's advice on tapping and smelling is left out while a card is open or the land isn't drawn.
- After a click or tap on any button, or one that closes a card or a dialog, a second that begins within half a second and 30 pixels of it neither plants nor picks. That goes for the land, and for the buttons that pick a tree. Drags, pinches, keys and other buttons still work then, so a double-click on Follow a bat moves on by two.

### Cards

- The stops of a bat's kept round have the same numbers on its card and on the land. Each number leads to its tree, and no two overlap.
- The land slides to keep only the bat or tree itself in sight, so the rest of its round or family may be under a panel. A drag or a zoom takes the view over until the next pick.
- On a phone the basket makes way for the card. In the smallest windows the figures do too, and the card may scroll.

### The notebook

**Notebook**, or `N`, lists her saplings, charts the shade at every dusk, and says when the forests met. No time passes while it's open.

- **Go back** returns to just before a sapling, and **Back to the start** to the first dusk. The page is then paused, with Leave it to her off, and announces only the milestones that still lay ahead.
- What was left becomes the **earlier try**. If there's one already, the visitor chooses which to keep, or cancels. Its shade is a second line on the chart, and its saplings are hollow marks on the land, which affect neither bats nor taps.
- After **Switch tries**, the other try resumes where it was left, paused, with Leave it to her as it was.
- A dusk's figures are taken before anything that's planted at that dusk, so the chart starts with the unplanted pasture.

### Saves

Once the visitor has planted, gone back or started over, the browser keeps both tries. They're saved then, and at each later planting, dusk, going back and switch. Turning Leave it to her on or off isn't a save, so it's kept from the next one. Reopening the page resumes at the last save, paused, and repeats no news.

- A save is about a kilobyte, and holds the seed and each try's plantings, its time and how long she has mown. Reopening grows the tries again from their first dusk, shows its progress, and can be ended by Start over. Going back and switching have no wait.
- Saving doesn't ask, and replaces whatever was there. So two tabs play on separately, and the last to save wins, whole.
- If saving fails, the page says so once and plays on. It asks before leaving until a save works again, though a phone may not ask.
- A save that can't be read, or that breaks a rule, gives the usual opening and a message. It stays in the browser until the next save replaces it.

### Saves from before glades

Such a save reopens with every tree that it had, since its years are grown again unmown, and she mows from that moment on. Going back in it also gives the pasture that there was, and she mows from there. So the same plantings then grow a different forest than they did the first time.

## Limits

- Reopening takes about half a second for each year of each try, on a 4-core Linux machine. That's 2 seconds in year 5 and 21 in year 40, or 40 with an earlier try of the same age. A phone will be slower, and a background tab can be dozens of times slower.
- The panels and the notebook fit windows from 320 pixels wide. Toasts keep off the card from 320 by 568 upright, and from 667 by 375 sideways.
- The page has only been run on Chromium's software GPU.

## The code

It's all in site/src, and app.stet runs the frames.

- rules/ is the world, with no page or GPU in it. Start with world.stet. Most of the proved rules are claimed there, and in bat.stet, memory.stet, woods.stet and gut.stet. Around a world go its figures (chronicle.stet), its plantings (tries.stet) and the earlier try (notes.stet), and saves.stet writes and regrows them.
- picture/ draws it, starting from scene.stet. There are no images, since shaders cut out every shape.
- state/ is what the page knows. visit.stet has the pasture, clock.stet the pace, viewing.stet the view and the card, and aiming.stet the pointer and its taps. keeping.stet saves the pasture, and reopening.stet brings it back.
- panels/ has the views, and its double_clicks.stet says which clicks to ignore.
- picking.stet says what a tap is on, and lens.stet which part of the land shows. clearing.stet finds room between the panels, and numbering.stet finds it for the stops' numbers.
- A module's tests are beside it, and those that open the page are in page_tests/, by subject. The helpers that they share are in rules/helpers/ and page_tests/helpers/. To run one file, give its path to `stet test`.

A change to how bats or trees behave would grow another forest from an old save. To show that up, tests reopen a fixed save of each form that there has been, and check its forest. rules/mowing.stet explains how one such change keeps the old forests.

The page uses Stet's look, icons, dialog, toasts, tooltips, shortcuts and gestures. Stet has no part for charts, so that one is plain SVG. The page leaves these parts:
- It takes the zoom's rules from extra/zoomable but not its view, which enlarges markup, because this canvas has to be drawn afresh to stay sharp.
- gestures' Taps tells a double tap by its own limits as the second one ends, where this page goes by when that begins.
- extra/data_table isn't needed, since the saplings are a short list of buttons in a fixed order, with nothing to sort, filter or select.
- extra/undo steps through one line of versions, where the notebook jumps to any planting and keeps a second try.
- storage's slot keeps every tab the same, where these have to play on separately.
