# Reviews

## 2027-01-08, after glades (536182f)

### What was tried

- The built page in headless Chromium, with its software GPU, in windows from 320 by 568 to 1440 by 900: cards, keys while a dialog is open, going back, switching, starting over with a card open, and double-clicks. It reopened a save from before glades, one cut short, and one in year 201, and played on while its save was replaced from outside.
- The rules, left to her on 18,705 new pastures (seeds 10,000 to 16,234, and the same from 20,000 and 30,000). Also the opening, handed to her after going back to each sapling or after up to 11 nights off, and run to year 500.
- The proved rules, checked from outside at every tick of 12 pastures with crowded, random plantings: the glades, each wild tree's seed, the order of seeds and the kept rounds. Reopening and going back gave the same trees and bats each time. In 300 tight groves by a cave, no bat slept with more than eight seeds. None of these failed.

### Bugs

**1. Left to herself, she can take until year 7 to join the forests.**
- Input: pasture 31200, which Start over can give. To get it, set `pasture` in localStorage to `{"seed":31200,"current":{"plantings":[],"tick":0,"is_left_to_her":false,"mown_ticks":0}}` and open the page. Turn on Leave it to her, and press 16×.
- Right answer: the forests meet by the end of year 5. TICKET.md says that this must hold.
- What it did: through years 4 and 5 she had "1 sapling left" and didn't plant it. Year 5 ended with a widest gap of 8 m. In early spring of year 6 she planted it at the north edge (980, 20), and that didn't join them. The notebook says that they met in **early summer of year 7**.
- It's rare. This was the only miss of the 18,705, though 14043 and 23080 took until the last night.

**2. A double-click on a button that closes its panel plants a sapling under it.** This one is minor, since going back undoes it.
- Input: as a new visitor, in a window of 1280 by 800, press `N` and double-click the second sapling's Go back.
- Right answer: the moment just before that sapling, with 5 left, as README.md says. The visitor chose no spot.
- What it did: it went back, planted a fig at (1274, 239), where the button had been, and saved that, with 4 left. A double-click on Switch tries, New pasture or a card's Close also planted one.

### For the owner to decide

Each of these is known or looks deliberate, and each was seen.

- **One tap can replace a saved pasture, with no question.** A tab that was opened before the save was made replaced two tries, one in year 5, with its own opening as soon as it planted. The same tap replaces a save that couldn't be opened. Should it ask first?
- **Going back in a save from before glades doesn't play out as it did.** In the old opening, going back to sapling 3 and leaving it to her gave 52% shade by year 5, against 56%, and the forests met a night later. The notebook compares the two as if only the plan differed, and doesn't say that just one was mown. This is README.md's open question.
- **Gold rings of scent still show beside a bat's card.** Pause within about two seconds of opening the page, and follow a bat. Three large gold rings stay around her fig, while the card says that gold lines are new tonight. The ticket names only the scent line, but it's the same confusion.
- **An old pasture takes minutes to reopen.** One in year 201 took 100 seconds, as README.md's rate predicts. A visitor gets there by leaving the page at 16× for 24 minutes, and Start over is the only way out of the wait.

## 2027-01-08, a second look (bf2a88f)

### What was tried

This one looked where the review above didn't. The page was the built one, in headless Chromium with its software GPU, and there was no real phone.

- Fingers, the wheel and other mouse buttons: pinches, a cancelled touch, turning the phone, a drag that ends on a panel, and planting after a zoom. Also a held Enter, and double-clicks and double-taps that land on the question of which try to keep.
- The browser's own faults: no WebGPU, a GPU that's lost in play, storage that's blocked, storage that's full and then freed, and a background tab. Also reduced motion, and windows from 1 by 1 to 9000 by 600.
- Twelve odd or broken saves, such as one with seven saplings in year 1 or with its plantings out of order, and a reopening that ends while Start over is asking.
- About 7,500 random taps, keys, zooms and resizes. Nothing panicked, and each of 68 reloads along the way gave the same figures, chart and saplings.
- The rules alone: 40 pastures for 20 years each, where bats were still out at dusk 7 times in 604,890 and none slept with more than eight seeds. Also 1,500 new pastures, each handed to her after 0, 1, 3 and 5 nights.

### Bugs

None that's new. The code hasn't changed, so the two above are still open.

### For the owner to decide

Each of these was seen.

- **A tap on one tree's leaves can open another tree's card.** Leave the opening to her until early spring of year 5, pause, and in a window of 1280 by 800 click at (552, 301). That's well inside a mango's crown, but the card says "A wild palm", of a tree that's almost wholly hidden under it. Of all the leaves that show then, 19% give another tree than the one on top, though under 1% of her own trees' do. A test allows it, and it does let a visitor reach a buried tree. But README.md says that a tap finds a tree wherever its leaves are drawn. Should the tree on top win?
- **Without WebGPU, a click on the blank page plants a sapling, and saves it.** Open a saved pasture in a browser that has lost WebGPU. No land is drawn and the page says that it needs WebGPU, but the basket still says "Tap to plant". A click at (640, 250) added a fig to the save, at a spot that the visitor couldn't see. Should planting be off then?
- **A pasture hardly reopens at all in a background tab.** A save with a try in year 41 took 11 seconds in front. Behind another tab it had reached 21% after 100 seconds, and was slowing. It finished 8 seconds after the tab was shown, so nothing is lost, but a visitor who looks elsewhere during the wait comes back to most of it.
- **Handed a new pasture a little late, she misses year 5 more often.** Start over leaves the clock running with Leave it to her off, so this is easy to do. Of pastures 500,000 to 501,499, none missed when she began within a night, 2 did after three nights (42 seconds), and 17 after five. On 500178, after five nights, the forests met in late autumn of year 6. These were run on the rules alone. Do her five years count from the first dusk, or from when she's asked?
