# Reviews

## 2027-01-09, at 25c1ee0

Places are in the tank's units. The window is 1300 by 850 and Rest is 8, unless a case says otherwise.

### What was tried

- **In Chromium, with a mouse, keys and touch:** From the top against a reload in all five scenes, the
  notes that it starts (counted, not heard), the beacons' sliders, interrupted strokes, and phone sizes.
- **Saved work:** whole, broken and repeated links, Undo and Back, two tabs, a frozen tab, a ninth
  earlier drawing, and storage that's full or damaged.
- **The largest drawings:** a full tank, random speckle and a grid of 1,256 loops. None took over two
  seconds to open or to retune.
- **In tests that aren't committed:** 400 full-size doodles with all four brushes, at Rests from 4 to 40.
  No loop was overlooked, no seed was refused, and each played the same show from the top. 3,000 lone
  threads and ribbons each had one pulse after a change of Rest, where they were long enough.

No rule that a claim states was seen to fail.

### Bugs, worst first

**1. After storage has been full, one tab wipes out an earlier drawing that another has listed.**

- Input:
  1. In tab 1, Clear, and draw a square A from (20, 20) to (50, 50).
  2. Fill the site's storage (I wrote junk to localStorage), and press Clear. The page says that it
     couldn't save. Remove the junk, so that there's room again.
  3. In tab 2, Clear, draw a square B from (100, 20) to (140, 60), and choose Orchard. Everything is
     saved, and the list is B, A.
  4. In tab 1, which now shows Orchard, draw any stroke. Close tab 2, and reload tab 1.
- Right answer: the list is still B, A. README.md says that a scene never costs you a drawing of your
  own, in any tab, unless it's pushed off a full list.
- What it did: the list is just A, and B is gone for good. Tab 2 never showed a warning, and tab 1's went
  away at the stroke. It's the same whether tab 2 is opened before or after step 2.

**2. A single long loop often never gets a pulse if it runs through a broad patch.**

- Input: Clear, and draw a thread square from (60, 30) to (110, 80). After 20 steps it's "1 loop
  circling". With Patch, drag from (58, 55) to (62, 55), across its left side, and let it play. Or just
  draw one circle with Patch, of radius 20 about (98, 56), as 36 straight moves.
- Right answer: "1 loop circling". SPEC.md says that any loop you draw can keep a pulse, and that the page
  starts one in a single direction. The square takes 172 steps and needs 10. README.md excuses only loops
  that share sides with other loops. Where other waves leave no room, it says that the page hushes the
  colony and starts its loops.
- What it did: "0 of 1 loop circling", throughout 20 seconds at Speed 60, and again after Hush and after
  From the top. A reload doesn't help. The loop does carry the spiral's light, but it has no pulse of its
  own. The same dab at (110, 55) or (85, 30) does this too, and at (85, 80) it doesn't. In random trials of
  800 steps, 6 of 40 Patch circles and 10 of 40 thread circles with one dab had no pulse. At Rest 16, it
  was 11 and 22.

**3. A link that's reached in the middle of a stroke isn't opened, and drops out of the history.** This is
rare, and no drawing of your own is lost.

- Input: open `/#tank=8-5000w100a11164w`, and go Back. Draw a square, and go Forward before letting go of
  the mouse (I called `history.forward()`).
- Right answer: the stroke is kept, and the link's drawing shows. README.md says that coming to a link by
  Forward counts as opening it.
- What it did: the stroke is kept, but your own drawing stays in the tank, and the link's address is
  replaced by `/`, with no message.

### For the owner to decide

Each of these was seen, and may be what's wanted.

- **From the top can look as if it did nothing.** The ticket has a beacon with Delay 0 flash at once, but
  the show first waits for rests, as README.md says. Reload a paused line that has such a beacon, and press
  R: the light goes out, and nothing says why. A rested beacon also waits for a circling loop that it
  doesn't touch, for 8 steps here. Should the page say that it's waiting?
- **Your own drawing can pass for a link's, and then isn't kept.** Draw A, open A's own link, draw a stroke
  and Undo it. Forget earlier drawings, which says that the drawing in the tank stays. Choose a scene and
  reload. A was never listed again, and only its link still has it.
- **Near-copies of one drawing push all the others off the list.** Eight rounds of a stroke, a look at a
  scene and Undo fill it, and an older, different drawing goes with no warning.
- **Dragging Beat down and back loses Delay.** At Beat 240 and Delay 200, one drag to 6 and back to 240
  leaves Delay at 5. Undo brings it back.
- **At Rest 38 or 40, a dab of Patch sometimes grows no spiral,** though its tip says that it's broad
  enough. At Rest 40 that was 9 places of 253, such as (160, 55). It stays dark, and nothing says why.
- **A small circle isn't closed for you.** In a window of 390 by 800, one of radius 4 that stopped 2.4 short
  of its start was left open. One of radius 6 that stopped 3.6 short was closed.
