# The Orchard Bats Plant

A bare pasture lies between two scraps of forest, and a restorer has nine saplings to fill it with. Fruit bats have to plant the rest. Each night they fly their rounds of feeding stops, try small changes, and drop seeds on the way. Over the years their flyways come up as avenues and groves, in the colors of five fruits. A night takes 14 seconds, and a year is eight nights.

- **Plant.** Choose a fruit and tap the pasture. Bats only smell a tree that's inside the gold line, so lay stepping stones, and mind each fruit's season. Until you plant one, the restorer chooses for herself.
- **Follow a bat,** to see its round, the change that it's trying, what came of its last flight, and the seeds inside it. **Rounds** shows every bat's at once.
- **Tap a tree,** to see which bat brought it, and all of its ancestors and descendants.
- Zoom, drag, pause, hurry the years, or start over on an unplanted pasture. `?` lists the keys.

It's written in Stet, and needs a browser that has WebGPU.

    stet run      # serves it at http://127.0.0.1:8080
    stet prove
    stet test     # takes some minutes, since the GPU is drawn in software

## The rules that it keeps

**Every wild tree comes from one seed that a bat ate and carried.** It's proved that a bat gains a seed only by taking ripe fruit from a tree, and can't drop it in the same tick. Each wild tree has a seed that its bat has dropped, from an older tree of the same kind, and no two trees have the same seed. It's only tested that the bat is really at the tree when it eats, and over the spot where the seed falls.

**Seeds leave a bat in the order that they were swallowed.** This is proved. So is that the oldest seed comes out when it's asked for, if it's due. A flying bat asks at random moments.

**A bat keeps a changed round only if it yielded more food for the distance flown.** It's proved that a change is kept just when its fruits for each meter beat what the old round gave when it was last flown. A tie keeps the old round, and so does a night with no food. Counting the fruits and the meters is only tested. A pup starts out with its mother's round.

**She plants only a few.** It's proved that there are never more than nine planted trees, and that no two trunks are less than 24 meters apart. It's only tested that she starts with six, gets one more in each of the next three springs, and can plant only in the pasture.

These are only tested, on a few worlds:
- Bats visit their stops in order, and learn to visit a laden tree.
- Stepping stones fill the middle of the pasture, and one tree that's out of scent doesn't.
- Left to herself, the restorer joins the forests within five years.
- The picture has the stream, trees, fruit, bats, seeds, trails, rounds and landmarks where the world says they are, and the panels show its figures.

Nothing is proved about the drawing, or about the page never panicking. It has only been run on Chromium's software GPU.

## The code

It's all in site/src.
- rules/ is the world, with no page or GPU in it. Start with world.stet. The rules above are claimed in woods.stet, gut.stet and memory.stet.
- picture/ draws it, from scene.stet. There are no images, since shaders cut out every shape.
- panels/ has the views, visit.stet has their state, and app.stet runs the frames.

The page uses Stet's look, icons, dialog, toasts, tooltips, shortcuts and gestures. From extra/zoomable it takes the zoom's rules and leaves the view, which enlarges markup, because this canvas has to be drawn afresh to stay sharp. It has no table, list or menu that the other parts would fit.
