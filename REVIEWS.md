# Reviews

## 2027-01-08, at 91d9989

Three bugs, each seen in the built page in Chromium. Places are on the 840 by 480 wall, and throws
are steep lobs by mouse. Each case begins on a first visit.

### 1. After the browser's Back button, one throw loses a half-painted wall, with no question

It takes just one tab, and happens under `stet run` too.

**Input.** Open the page with no link, and throw red at (150, 120). Open "?wall=7" in the same tab,
and press "Keep painting". Throw blue at (150, 420), blue at (450, 80) and yellow at (450, 350),
which makes "4 used". Press Back. Throw red at (740, 80), and reload.

**Right answer.** Back shows wall 1 with all four throws, and the reload shows five. README.md says
that a later visit goes back to a half-painted wall, which "plays on exactly as it would have", and
that "Only 'Wipe it' wipes". Its exception is for two tabs.

**What it did.** Back showed wall 1 with "1 used", and said nothing. The reload showed "2 used", so
three throws were gone from the kept wall.

**A whole wall goes the same way.** Open "?wall=7". Open the page with no link in the same tab, and
throw red at (150, 120) and blue at (150, 420). Press Back, and throw red at (420, 240). It should
ask first, since "Opening a link never costs a half-painted wall without 'Wipe it'". It showed a bare
wall 7 and asked nothing, and the throw replaced wall 1 as the kept wall.

### 2. A double tap on "Choose a wall" leaves the open wall for one that nobody chose

**Input.** By finger at 360 by 640, open "?surprise=48213". Tap the middle of "Choose a wall" twice,
a quarter of a second apart.

**Right answer.** The wall is still Surprise Wall 48213. The player only asked for the dialog, which
is the one way to copy the wall's link. The page already keeps the second half of a double tap from
throwing a balloon or choosing "Wipe it".

**What it did.** The second tap pressed "Surprise me". The dialog closed, the wall became Surprise
Wall 277885, and the link went from the address. It did the same on a surprise wall that had just
been won. That wall had no link yet, so it was lost unless the player remembered its number, which
is the loss that the ticket sets out to prevent.

It also happened at 320 by 568, 375 by 667, 390 by 844, 412 by 915, 768 by 1024 and 844 by 390. On
"?wall=7" at 360 by 640, the second tap opened wall 5. A mouse's double click did no harm at 900 by
700, 1024 by 768 or 1280 by 800.

### 3. With a name and password in the link, the player can't leave its wall

This needs an address such as one for a site behind a password, so few players will meet it.

**Input.** Put "me:pw@" before the host in the page's address, and open it with "?wall=1". Win the
wall as in the ticket's case 5, and press "Next wall". Then open the same address with "?wall=13",
and throw red at (150, 120).

**Right answer.** "Next wall" opens wall 2, and the throw lands. The ticket says that a link opens
the usual game, that a bad one opens the page as it would with none, and that anything else in the
address is ignored.

**What it did.** "Next wall" said "Something went wrong." and stayed on wall 1, however often it was
pressed. Another wall's card and "Surprise me" didn't leave a linked wall either. With the bad link,
no balloon was thrown. At the same address with no link, "Surprise me" worked.

### For the owner to decide

README.md gives each of these as a rule or a gap. Each was tried, and could hurt a player.

- **Two tabs share one kept wall.** With a bare "?wall=7" open, paint wall 1 in a second tab. One
  throw on wall 7 then replaces it without asking, and a reload of the second tab shows wall 7. Links
  often open in a new tab, so this is likelier than it was.
- **A link to the kept wall opens it with its paint.** A player who is dared to a wall that they've
  half painted doesn't get the bare wall, and has to wipe it first.
- **The grid can give a patch to the smaller color.** In 511 random throws, that happened twice, as
  with 8,699 square units of yellow beating 8,722 of blue. Three times, a speck of under 5 square
  units left a patch bare. The forecast always showed what would happen.
- **Three stars may take some finding on a surprise wall.** The tests' simple player missed them on
  116 of about 2,200 walls, such as 103 and 273. A random search then earned them on all 116.
- **Aiming may lag on a slow phone.** With the processor slowed six times, a move took about 40 ms
  on wall 12 with 27 splashes.

### What else was tried, and held

- The ticket's forecasts in cases 1 to 3, its win in case 5, and 17 more odd addresses.
- Copying a link and pasting it, on a secure page and on a plain one. A refusal to copy, twice
  running, in dark mode at four sizes from 320 by 256 up.
- Those 511 throws, by mouse and by finger, on 27 walls at three sizes. The patches that changed,
  the clashes and the splash's body matched the forecast, clashes matched the drawn outlines, and
  reloads changed nothing.
- Streaks with the browser's own sines and powers taken away, a kept wall that's cut short, scores
  after Back, and the keyboard during and after a link's question.
- 100,000 surprise walls, in a native build. No border was under 36 units long, and each patch had
  room for its emblem. Lobbing the answer at each patch won each of the 2,200 or so that were played.

No other browser and no real phone was at hand.

## 2027-01-08, a second look, at 9b1aedd

Two more bugs, each seen in the built page in Chromium, with simulated fingers and clicks. The code
hasn't changed, so the three above still stand. Each case begins on a first visit.

### 1. A player who zooms in on the wall by finger can't get back to the controls

**Input.** By finger at 390 by 844, throw red at (150, 120). Spread two fingers on the row of
buckets until the page is 2.2 times its size. Flick down from the buckets, to bring the whole height
of the wall into view. Now try to get back to Throw: pinch, drag up or down, or double tap.

**Right answer.** The page zooms out or moves again, or else it never zooms in this far. README.md
says "The controls may scroll, but none is covered or out of reach." The wall is only about 370
pixels wide here, so a player may well want a closer look.

**What it did.** The screen showed part of the wall, the canal and bare quay, with no bucket, Throw
or other button. Pinches at the top, middle and foot of the screen, drags and a double tap left the
view where it was. They could only line up an aim, which couldn't be thrown. A reload kept the zoom
and the place, and turning the phone brought no control into view. A new tab did get out, with the
paint kept.

It also happened at 412 by 915 (2.2 times), 768 by 1024 (1.8 times) and 360 by 640 (3 times). Where
the flick stopped with enough of the buckets' row still in view, a pinch there zoomed out.

### 2. A slow double click on "Keep painting" throws a balloon at the wall

This needs a computer that's set for slow double clicks, as it may be for an unsteady hand.

**Input.** By mouse at 1280 by 800, throw red at (150, 120), and press "Start over". Double click
the middle of "Keep painting", with 0.6 seconds between the clicks and the second counted as click 2.

**Right answer.** The wall is as it was, with "1 used" and no clash. The player asked to keep it, and
a throw can't be undone. That's what happens with 0.3 seconds between the clicks, and the page
already keeps a slow double click from choosing "Wipe it".

**What it did.** The second click threw red at the wall behind the button, which left "2 used" and
3 clashes. A slow double click on "Wipe it", or on wall 6's card, spent the new game's first balloon.

### For the owner to decide

- **A notice can cover the buttons.** With storage blocked or full, a win at 360 by 640 brings up
  "Your changes couldn't be saved on this device." It covers "Next wall" until "Dismiss" is pressed.
  Turning the sound off with storage blocked brings it up too, over Throw. README.md says that no
  control is covered, and doesn't mention the notice.
- **On a phone held sideways, the buckets aren't on the quay.** At 844 by 390, letting go of a drag
  over them throws by mouse, and leaves an aim by finger. At 1280 by 800 it calls the throw off. Nor
  does a drag between the controls slide an aim, though their column has the quay's color. The quay
  in the picture is just 20 pixels high.
- **Space doesn't throw while Shift is still down** from stretching a streak.

### What else was tried, and held

- The whole tour by mouse, with a reload in the middle of each wall. It ended with 36 stars.
- About 12,000 random steps that mixed two fingers, a mouse, a pen, keys, dialogs, resizing and
  reloads, with about 340 landings. Each splash's body matched its outline, the kept wall had every
  throw, and nothing was wiped without the question.
- The layout at 130 sizes, by mouse and by finger, while aiming, in each dialog, and after a win and
  a loss. High contrast and a large default font, by eye.
- Broad taps at the wall's edges, taps on a zoomed or scrolled page, a held Enter on "Choose a
  wall", a double click outside a dialog, dialogs that the browser closes, and muting.
- The longest streaks from each corner of the wall, by keyboard, and a reload after them.
- Surprise walls 600000 to 999999, in a native build. Their patches' areas add up to the frame's,
  and patches that don't touch are over 24 units apart. Lobbing the answer won every tenth one,
  which is all 40,000 that were played.

No other browser and no real phone was at hand, so bug 1 is worth trying on one.

## Since then

All five bugs above are fixed, and each has tests in test/. The owner's answers to the questions are
under Limits in README.md.
