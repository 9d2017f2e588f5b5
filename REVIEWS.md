# Reviews

## 2027-01-08, at 91d9989

Three bugs, each seen in the built page in Chromium. Places are on the 840 by 480 wall, and throws
are steep lobs by mouse. Each case begins on a first visit.

### 1. After the browser's Back button, one throw loses a half-painted wall, with no question

It takes just one tab, and happens under `stet run` too.

**Input.** Open the page with no link, and throw red at (150, 120). Open "?wall=7" in the same tab,
and press "Keep painting". Throw blue at (150, 420), blue at (450, 80) and yellow at (450, 350),
which makes "4 used". Press Back. Throw red at (740, 80), and reload.

**Right answer.** Back shows wall 1 with all four throws, and the reload shows five. README.md says
that a later visit goes back to a half-painted wall, which "plays on exactly as it would have", and
that "Only 'Wipe it' wipes". Its exception is for two tabs.

**What it did.** Back showed wall 1 with "1 used", and said nothing. The reload showed "2 used", so
three throws were gone from the kept wall.

**A whole wall goes the same way.** Open "?wall=7". Open the page with no link in the same tab, and
throw red at (150, 120) and blue at (150, 420). Press Back, and throw red at (420, 240). It should
ask first, since "Opening a link never costs a half-painted wall without 'Wipe it'". It showed a bare
wall 7 and asked nothing, and the throw replaced wall 1 as the kept wall.

### 2. A double tap on "Choose a wall" leaves the open wall for one that nobody chose

**Input.** By finger at 360 by 640, open "?surprise=48213". Tap the middle of "Choose a wall" twice,
a quarter of a second apart.

**Right answer.** The wall is still Surprise Wall 48213. The player only asked for the dialog, which
is the one way to copy the wall's link. The page already keeps the second half of a double tap from
throwing a balloon or choosing "Wipe it".

**What it did.** The second tap pressed "Surprise me". The dialog closed, the wall became Surprise
Wall 277885, and the link went from the address. It did the same on a surprise wall that had just
been won. That wall had no link yet, so it was lost unless the player remembered its number, which
is the loss that the ticket sets out to prevent.

It also happened at 320 by 568, 375 by 667, 390 by 844, 412 by 915, 768 by 1024 and 844 by 390. On
"?wall=7" at 360 by 640, the second tap opened wall 5. A mouse's double click did no harm at 900 by
700, 1024 by 768 or 1280 by 800.

### 3. With a name and password in the link, the player can't leave its wall

This needs an address such as one for a site behind a password, so few players will meet it.

**Input.** Put "me:pw@" before the host in the page's address, and open it with "?wall=1". Win the
wall as in the ticket's case 5, and press "Next wall". Then open the same address with "?wall=13",
and throw red at (150, 120).

**Right answer.** "Next wall" opens wall 2, and the throw lands. The ticket says that a link opens
the usual game, that a bad one opens the page as it would with none, and that anything else in the
address is ignored.

**What it did.** "Next wall" said "Something went wrong." and stayed on wall 1, however often it was
pressed. Another wall's card and "Surprise me" didn't leave a linked wall either. With the bad link,
no balloon was thrown. At the same address with no link, "Surprise me" worked.

### For the owner to decide

README.md gives each of these as a rule or a gap. Each was tried, and could hurt a player.

- **Two tabs share one kept wall.** With a bare "?wall=7" open, paint wall 1 in a second tab. One
  throw on wall 7 then replaces it without asking, and a reload of the second tab shows wall 7. Links
  often open in a new tab, so this is likelier than it was.
- **A link to the kept wall opens it with its paint.** A player who is dared to a wall that they've
  half painted doesn't get the bare wall, and has to wipe it first.
- **The grid can give a patch to the smaller color.** In 511 random throws, that happened twice, as
  with 8,699 square units of yellow beating 8,722 of blue. Three times, a speck of under 5 square
  units left a patch bare. The forecast always showed what would happen.
- **Three stars may take some finding on a surprise wall.** The tests' simple player missed them on
  116 of about 2,200 walls, such as 103 and 273. A random search then earned them on all 116.
- **Aiming may lag on a slow phone.** With the processor slowed six times, a move took about 40 ms
  on wall 12 with 27 splashes.

### What else was tried, and held

- The ticket's forecasts in cases 1 to 3, its win in case 5, and 17 more odd addresses.
- Copying a link and pasting it, on a secure page and on a plain one. A refusal to copy, twice
  running, in dark mode at four sizes from 320 by 256 up.
- Those 511 throws, by mouse and by finger, on 27 walls at three sizes. The patches that changed,
  the clashes and the splash's body matched the forecast, clashes matched the drawn outlines, and
  reloads changed nothing.
- Streaks with the browser's own sines and powers taken away, a kept wall that's cut short, scores
  after Back, and the keyboard during and after a link's question.
- 100,000 surprise walls, in a native build. No border was under 36 units long, and each patch had
  room for its emblem. Lobbing the answer at each patch won each of the 2,200 or so that were played.

No other browser and no real phone was at hand.
