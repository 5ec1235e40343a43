# Reviews

## 2027-01-09, at 25c1ee0

Places are in the tank's units. The window is 1300 by 850 and Rest is 8, unless a case says otherwise.

### What was tried

- **In Chromium, with a mouse, keys and touch:** From the top against a reload in all five scenes, the
  notes that it starts (counted, not heard), the beacons' sliders, interrupted strokes, and phone sizes.
- **Saved work:** whole, broken and repeated links, Undo and Back, two tabs, a frozen tab, a ninth
  earlier drawing, and storage that's full or damaged.
- **The largest drawings:** a full tank, random speckle and a grid of 1,256 loops. None took over two
  seconds to open or to retune.
- **In tests that aren't committed:** 400 full-size doodles with all four brushes, at Rests from 4 to 40.
  No loop was overlooked, no seed was refused, and each played the same show from the top. 3,000 lone
  threads and ribbons each had one pulse after a change of Rest, where they were long enough.

No rule that a claim states was seen to fail.

### Bugs, worst first

**1. After storage has been full, one tab wipes out an earlier drawing that another has listed.**

- Input:
  1. In tab 1, Clear, and draw a square A from (20, 20) to (50, 50).
  2. Fill the site's storage (I wrote junk to localStorage), and press Clear. The page says that it
     couldn't save. Remove the junk, so that there's room again.
  3. In tab 2, Clear, draw a square B from (100, 20) to (140, 60), and choose Orchard. Everything is
     saved, and the list is B, A.
  4. In tab 1, which now shows Orchard, draw any stroke. Close tab 2, and reload tab 1.
- Right answer: the list is still B, A. README.md says that a scene never costs you a drawing of your
  own, in any tab, unless it's pushed off a full list.
- What it did: the list is just A, and B is gone for good. Tab 2 never showed a warning, and tab 1's went
  away at the stroke. It's the same whether tab 2 is opened before or after step 2.

**2. A single long loop often never gets a pulse if it runs through a broad patch.**

- Input: Clear, and draw a thread square from (60, 30) to (110, 80). After 20 steps it's "1 loop
  circling". With Patch, drag from (58, 55) to (62, 55), across its left side, and let it play. Or just
  draw one circle with Patch, of radius 20 about (98, 56), as 36 straight moves.
- Right answer: "1 loop circling". SPEC.md says that any loop you draw can keep a pulse, and that the page
  starts one in a single direction. The square takes 172 steps and needs 10. README.md excuses only loops
  that share sides with other loops. Where other waves leave no room, it says that the page hushes the
  colony and starts its loops.
- What it did: "0 of 1 loop circling", throughout 20 seconds at Speed 60, and again after Hush and after
  From the top. A reload doesn't help. The loop does carry the spiral's light, but it has no pulse of its
  own. The same dab at (110, 55) or (85, 30) does this too, and at (85, 80) it doesn't. In random trials of
  800 steps, 6 of 40 Patch circles and 10 of 40 thread circles with one dab had no pulse. At Rest 16, it
  was 11 and 22.

**3. A link that's reached in the middle of a stroke isn't opened, and drops out of the history.** This is
rare, and no drawing of your own is lost.

- Input: open `/#tank=8-5000w100a11164w`, and go Back. Draw a square, and go Forward before letting go of
  the mouse (I called `history.forward()`).
- Right answer: the stroke is kept, and the link's drawing shows. README.md says that coming to a link by
  Forward counts as opening it.
- What it did: the stroke is kept, but your own drawing stays in the tank, and the link's address is
  replaced by `/`, with no message.

### For the owner to decide

Each of these was seen, and may be what's wanted.

- **From the top can look as if it did nothing.** The ticket has a beacon with Delay 0 flash at once, but
  the show first waits for rests, as README.md says. Reload a paused line that has such a beacon, and press
  R: the light goes out, and nothing says why. A rested beacon also waits for a circling loop that it
  doesn't touch, for 8 steps here. Should the page say that it's waiting?
- **Your own drawing can pass for a link's, and then isn't kept.** Draw A, open A's own link, draw a stroke
  and Undo it. Forget earlier drawings, which says that the drawing in the tank stays. Choose a scene and
  reload. A was never listed again, and only its link still has it.
- **Near-copies of one drawing push all the others off the list.** Eight rounds of a stroke, a look at a
  scene and Undo fill it, and an older, different drawing goes with no warning.
- **Dragging Beat down and back loses Delay.** At Beat 240 and Delay 200, one drag to 6 and back to 240
  leaves Delay at 5. Undo brings it back.
- **At Rest 38 or 40, a dab of Patch sometimes grows no spiral,** though its tip says that it's broad
  enough. At Rest 40 that was 9 places of 253, such as (160, 55). It stays dark, and nothing says why.
- **A small circle isn't closed for you.** In a window of 390 by 800, one of radius 4 that stopped 2.4 short
  of its start was left open. One of radius 6 that stopped 3.6 short was closed.

## 2027-01-09, a second look, at 24d73e5

The code is the same as above, so that review's bugs still stand, and aren't repeated. Places, the window
and Rest are as above, and lines and squares are threads.

### What was tried

- **In Chromium:** leaving the page and coming Back after another tab has drawn, storage that's blocked,
  unsaved strokes followed by a scene, 105 strokes undone and redone, the keys alone, shortcuts from a
  slider or in mid-stroke, a release outside the tank, and Share's link and picture.
- **What's seen and heard:** about 60 window sizes, the picture after 25 strokes against a reload's, which
  loops start notes (counted, not heard), and 607 loops beside a beacon's patch at Speed 60, which ran at
  about 20 frames a second.
- **In tests that aren't committed:** 2,500 full-size drawings of joined, nested, crossed and retraced
  loops and of bent patches, the scenes at seven Rests, and 100 random runs of taps, hushes, cuts and new
  Rests on two loops and a patch. Every patch grew its spiral, the seeding always came to an end, and all
  the pulses came back after those runs.

No rule that a claim states was seen to fail, and no new way was found for a scene, Clear or a link to
lose a drawing by itself.

### Bugs, worst first

**1. Of two loops that only a short line joins, one may never get a pulse from the top.** Unlike bug 2
above, this needs no patch.

- Input: Clear, and draw squares from (45, 40) to (51, 46) and from (57, 40) to (81, 64). Take a step, and
  join them with a line from (51, 40) to (57, 40). It's "2 loops circling", and still is 100 steps later.
  Press From the top, and play.
- Right answer: "2 loops circling" again. The loops take 19 and 78 steps, and need 10. SPEC.md says that
  the page starts a pulse in one direction in a loop that's long enough, and README.md excuses only loops
  that share sides. These share none, and there's room for both pulses, since both were just circling.
- What it did: "1 of 2 loops circling", for 20 seconds at Speed 60, and the same after Hush and after a
  reload. The large square only carries the small one's light, both ways round, to cancel at the far side.
  So the show that was drawn doesn't come back. At Rest 20, squares from (50, 30) to (62, 42) and from
  (71, 30) to (93, 52), joined from (62, 36) to (71, 36), do the same.
- How often: at Rest 8, 13 of 400 pairs that had a square of side 4 to 7 and a line of 3 to 6. Of 240
  larger pairs, with lines of 4 to 12, it was none at Rests 8 and 12, 7 at 20, 10 at 30 and 15 at 40.

**2. In a very low window, the brushes cover Scenes, Sound, Share and How it works.** This is minor. It
takes a small phone on its side with the browser's bars showing, or a page that's zoomed far in.

- Input: in a touch window of 640 by 260, tap where Scenes is, and then where Share is.
- Right answer: their menus open, or the page scrolls so that they can be reached. The ticket asks that
  every button can be reached, though its lowest window is 390 high.
- What it did: the taps chose Ribbon and then Eraser, and the page doesn't scroll. The middles of all four
  buttons are covered at heights of 268 or less, at widths of 568, 640 and 740. At 844 by 290, the row with
  Undo already covers part of a long remark.

### For the owner to decide

Each of these was seen, and may be what's wanted.

- **Some loops never ring,** though README.md says that each does. No more than three loops and spirals
  sound in a step, which it doesn't mention, and the same ones can lose every time. In Rose window, the loop
  round (130, 79) started no note in 24 laps. One of Whirlpools' four spirals is silent too.
- **After Clear in a paused show, a tap does nothing.** That's the first thing that someone whose device asks
  for less motion may try: Clear, draw a line and tap it. The new line is resting until nine steps have been
  taken, and the page says only that a rested microbe flashes at a tap.
- **A click on the tank that closes Tune also uses the tool.** With Eraser, closing it that way cut six
  microbes out of a line, and saved that. Undo is there for it, if the cut is noticed.
- **Redo of a Clear can lose a drawing for good.** Draw, Clear, Undo, Forget earlier drawings, Redo and reload.
  The tank and the list are both empty. It follows from the rule that Redo never changes the list.
- **If the mouse's release never reaches the page, it goes on painting** with no button down. I sent such
  events by hand. A context menu in mid-stroke might do the same, but I couldn't open one here.
