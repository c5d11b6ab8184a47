# The Orchard Bats Plant

A bare pasture lies between two scraps of forest, and a restorer has nine saplings to fill it with. Fruit bats have to plant the rest. Each night they fly their rounds of feeding stops, try small changes, and drop seeds on the way. Over the years their flyways come up as avenues and groves, in the colors of five fruits. A night takes 14 seconds, and a year is eight nights.

- **Plant.** Choose a fruit and tap the pasture. Bats only smell a tree that's inside the gold line, so lay stepping stones, and mind each fruit's season. Until you plant one, the restorer chooses for herself. The basket goes away while all nine are planted.
- **Follow a bat,** to see its round, the change that it's trying, what came of its last flight, and the seeds inside it. The stops of its kept round have the same numbers on its card and on the land. **Rounds** shows every bat's at once.
- **Tap a tree,** to see which bat brought it, and all of its ancestors and descendants. A tap picks the tree whose leaves are on top there, and while a card is open its bright trees are on top. Between leaves, it picks the nearest trunk whose crown or ground it's in.
- A tap doesn't plant while a card is open, so the gold line is left out then, and so are a new sapling's rings of scent and the basket's advice on tapping and smelling.
- While the land isn't drawn, as without WebGPU or when the GPU is lost, a tap neither plants nor picks, and that advice is left out too.
- After a click or tap on any button, or one that closes a card or a dialog, a second that begins within half a second and 30 pixels of it neither plants nor picks. That goes for the land, and for the buttons that pick a tree. Drags, pinches, keys and other buttons still work then, so a double-click on Follow a bat moves on by two.
- While a card is open, the land slides as far as it takes to keep that bat or tree in sight, though the rest of its round or family may be under a panel. A drag or a zoom takes the view over until the next pick. On a phone the basket makes way for the card. In the smallest windows the figures do too, and the card may scroll. Toasts keep off the card, from 320 by 568 upright and 667 by 375 sideways.
- Zoom, drag, pause, hurry the years, or start over on an unplanted pasture, where she waits unless you turn on **Leave it to her**.
- With a keyboard, Shift and the arrows move a cross, and `T` taps there. `?` lists the other keys.

It's written in Stet, and needs a browser that has WebGPU.

    stet run      # serves it at http://127.0.0.1:8080
    stet prove
    stet test     # takes some minutes, since the GPU is drawn in software

## Glades

She mows a glade around each of her trees, from the moment that it's planted, whoever chose the spot. A seed that falls less than 60 meters from its trunk doesn't take root, and one at 60 or more has its usual chance.

- Trees that already stand there stay. Old trees, wild trees and hollow marks have no glade.
- Bats don't know about glades, so a seed still falls there, is shown falling, and is used up.
- A sapling needs only its usual room, and may stand in another's glade.
- Glades can leave a few meters open between the forests for years. So when she chooses for herself, she keeps her last sapling until it would join them by the end of year 5, or until they're sure to meet by then without it. In year 6 she keeps it until her first turn at which she finds a spot that leaves them joined at the next dusk, and any spot does if they've met. From year 7 she plants it anyway.
- The five years are her aim, and they count from the first dusk. She misses them rarely, or more often if she's handed the pasture late.

## The notebook

**Notebook**, or `N`, lists her saplings, charts the shade at every dusk, and says when the forests met. No time passes while it's open.

- **Go back** returns to the moment just before a sapling was planted, and **Back to the start** to the first dusk, unplanted. The page is then paused, with Leave it to her off, and announces only the milestones that still lay ahead.
- What was left becomes the **earlier try**. If there's one already, the visitor chooses which to keep, or cancels. Its shade is a second line on the chart, and its saplings are hollow marks on the land, which affect neither bats nor taps. A mark is left out where a sapling stands on its spot, which means within the 24 meters that a trunk takes up.
- **Switch tries** swaps the two. Each resumes where it was left, paused, with Leave it to her as it was.
- A dusk's figures are taken before anything that's planted at that dusk, so the chart starts with the unplanted pasture.

## Keeping the pasture

Once the visitor has planted, gone back or started over, the browser keeps both tries. They're saved then, and at each later planting, dusk, going back and switch. Reopening the page resumes at the last save, paused, with Leave it to her as it was at that save, and repeats no news. Start over forgets both tries.

- If saving fails, the page says so once and plays on. It asks before leaving until a save works again, though a phone may not ask.
- A save that can't be read, or that breaks a rule, gives the usual opening and a message. It stays in the browser until the next save replaces it.
- Two tabs play on separately, and the last to save wins, whole and without asking.
- Turning Leave it to her on or off isn't a save, so it's kept from the next one.
- A save from before there were glades reopens with every tree that it had, and she mows from that moment on. Going back in it gives the pasture that there was, too, and she mows from there, so the same plantings then grow a different forest than they did.

A save is about a kilobyte: the seed, and each try's plantings, its time and how long she has mown. Reopening grows the tries again from their first dusk, shows its progress, and can be ended by Start over. Going back and switching have no wait, since a copy of the pasture is kept from before each planting.

**A pasture in year 40 takes 21 seconds to reopen,** or 40 with an earlier try of the same age. One in year 5 takes 2. That was measured on the built page, in headless Chromium on a 4-core Linux machine, with the opening pasture left to her, before there were glades. They made no difference to the same work in node. The wait grows by about half a second for each year, and a phone will be slower. It's far slower in a background tab, where a pasture that took 11 seconds in front had reached only 21% after 100.

A change to how bats or trees behave would grow another forest from an old save. So the years before glades are grown again without them. Tests reopen a fixed save from before glades and one from after, to show up another such change.

## The rules that it keeps

The proofs are about the world and its saves. That the page shows them rightly, and that its buttons do what they say, is only tested. So is the lie of the land: where there's soil or pasture, and which bank a tree is on.

**Every wild tree comes from one seed that a bat ate and carried.**
- Proved: a bat gains a seed only by taking ripe fruit at the stop where it has landed, and carries it for at least that fruit's time in the gut. Each wild tree grew from the seed of an older tree of its kind, on soil, right under the bat that dropped it. No two trees have the same seed, and no tree dies or moves.
- Only tested: that a bat lands within 17 meters of the trunk, and that "under" means to the nearest meter.

**Seeds leave a bat in the order that they were swallowed.**
- Proved: no seed overtakes another.
- Only tested: that bats do drop their seeds, at random moments in flight, and that none goes to bed with more than eight.

**A bat keeps a changed round only if it yielded more food for the distance flown, and never one whose new stop gave it nothing.**
- Proved: a bat's round changes only as it gets home from a trial in which it landed at every stop. It keeps the change just when that gave more fruit for each meter than its flight before, and any new stop gave it some. A tie keeps the old round, and so does a night with no food. Only a new stop has to give fruit.
- Proved: a bat that drops a change flies its old round once before it tries another.
- Proved: a flight counts just the fruits that the bat took on it, and five meters for each tick in the air. A tick is a sixtieth of a second at 1×. A bat that's still out at dusk finishes its flight, and then sleeps until the next dusk.
- Proved: a trial adds, trades or skips one stop, or swaps two neighbors. A bat only tries a new stop that has fruit and is within scent of its round. A pup starts with the whole round of a well-fed bat of its own cave.
- Only tested: that a tick really moves a bat five meters, and that it always gets where it's going.

**She plants only a few.**
- Proved: she starts with six saplings and gets one more in each of the next three springs, so there are never more than nine planted trees. A sapling is accepted just when she has one, the spot is pasture, and it has room. No two trunks are less than 24 meters apart.
- Proved: any spot that she chooses for herself will be accepted, and is within scent of some bat's stop.
- When she finds that a cave's bats can smell none of her trees, she plants for such a cave first. That's proved, but telling what a cave's bats can smell is only tested.
- Only tested: that she finds a spot at all, and when she keeps her last sapling back.

**While it's played, no seed takes root less than 60 meters from one of her trees.**
- Proved: that holds from the moment of each planting, in a new try, a reopened one or one that was gone back to.
- Proved: a seed that would otherwise take root does so at 60 meters or more from all of her trees. One that falls in a glade is used up.
- Only tested: a seed's usual chance of taking root, that a hollow mark has no glade, and the glades in the opening's first three nights, which pass before the visitor arrives.

**Going back, switching or reopening gives exactly the pasture that there was.**
- Proved: going back gives the try as it was just before that planting, or unplanted at its first dusk. Switching swaps the two whole. A save that opens gives both tries as they were when it was written, with Leave it to her.
- Proved: a milestone, such as the forests meeting, is news just at the first dusk of its try that has reached it.
- Only tested: when the page saves, that a save which it wrote does open, and that one from before glades grows the forest that it had.

**On one pasture, the same plantings at the same moments grow the same forest.**
- Proved, for two tries in which she began to mow at the same moment. She mows from the first dusk, except in a save from before glades. Going back in one of those grows a different forest than the first time.

**Each try keeps every other rule by itself, and nothing passes between them.**
- Proved: whatever is proved above holds in each try, whether it was played, gone back to or reopened. Playing or planting leaves the earlier try as it was, and going back keeps, whole, the try that was chosen.
- Proved: the tries are compared at the last dusk that both reached, and an earlier sapling has a mark just when none stands within 24 meters of it now.

**Until the visitor moves the view, they can see the bat or tree that the card tells of.**
- Proved: if the page finds a place to show it, that's in the window and clear of the panels as they were measured. A place that's clear already is kept.
- Only tested: that it finds one, in windows from 320 by 240, and that it's the nearest. So are measuring the panels and toasts, sliding the land there, and leaving alone a view that the visitor has moved.

**The visitor plants only on land that's drawn.**
- Proved, on Stet's experimental model of pages: they can plant only by a tap, and a tap neither plants nor picks while the page takes the land to be undrawn.
- Only tested: that it does so without WebGPU, and from the loss of the GPU until the next frame, when taps work again.

**Start over asks first.**
- Proved, on Stet's experimental model of pages: it forgets the pasture and its save only after the visitor says yes.
- Saving doesn't ask. It replaces whatever was there, even another tab's pasture or a save that couldn't be opened.

It's also proved that "bats cross" counts the bats of both caves that keep a stop on the far bank.

These are only tested, on a few worlds:
- Bats learn to visit a laden tree, whether it's old, planted or wild. Most come to keep a wild stop, and some keep one that grew from their own seed.
- Every bat tries changes, and is nearly always home by dusk.
- Stepping stones fill the middle of the pasture, and one tree that's out of scent doesn't.
- Left to herself, the restorer nearly always joins the forests within five years, usually in the fourth. Measured once, she missed on one of 28,705 unplanted pastures, and on 17 of 1,500 that she was handed five nights late. If she plants her last sapling in year 6, they're joined at the next dusk.
- The widest gap is that of the best way across, and seedlings count for neither it nor the shade. Those two figures and "bats cross" are taken each dusk.
- A tap on leaves picks the tree that shows there, or in a pause a bat that's flying over it, so it plants only on open ground.
- The second half of a double-click on a button, or of one that closes something, does nothing on the land, and picks no tree.
- The keyboard can plant, pick, zoom and work the notebook. The panels and the notebook fit windows from 320 pixels wide, and toasts keep off a card.
- Each stop's number leads to its tree, and no two numbers overlap.
- The picture has the stream, trees, fruit, bats, seeds, trails, rounds and landmarks where the world says they are, and the panels show its figures.

Nothing is proved about the drawing, or about the page never panicking. It has only been run on Chromium's software GPU.

## The code

It's all in site/src.
- rules/ is the world, with no page or GPU in it. Start with world.stet. Most of the rules above are claimed there, and in bat.stet, memory.stet, woods.stet and gut.stet. Around a world go its figures (chronicle.stet), its plantings (tries.stet) and the earlier try (notes.stet), and saves.stet writes and regrows them.
- picture/ draws it, from scene.stet. There are no images, since shaders cut out every shape.
- panels/ has the views, visit.stet has their state, keeping.stet saves it, and app.stet runs the frames.
- picking.stet says what a tap is on, and double_clicks.stet which clicks to ignore.
- lens.stet says which part of the land shows, clearing.stet finds room between the panels, and numbering.stet finds it for the stops' numbers.

The page uses Stet's look, icons, dialog, toasts, tooltips, shortcuts and gestures. From extra/zoomable it takes the zoom's rules and leaves the view, which enlarges markup, because this canvas has to be drawn afresh to stay sharp. It leaves four other parts:
- gestures' Taps, which tells a double tap by its own limits as the second one ends, where this page goes by when that begins.
- extra/data_table, since the saplings are a short list of buttons in a fixed order, with nothing to sort, filter or select.
- extra/undo, which steps through one line of versions, where the notebook jumps to any planting and keeps a second try.
- storage's slot, which keeps every tab the same, where these have to play on separately.

Stet has no part for charts, so that one is plain SVG.
