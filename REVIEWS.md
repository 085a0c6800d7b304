# Reviews

## 2027-01-08, of 4d5bca7

I found two small bugs, both in the tree's picture, and none in the rules, the purse or the saving.

### Bugs

**1. Pointing at a brief flame's branch names another flame.**
- Input: in a window of 1280 by 800, open `?night=1` and strike the match. Press E, wait 2 seconds and
  press X. Wait 20 seconds, press E, wait a quarter of a second and press X. Let the square go dark.
  The second taper is a level branch at 10:44 pm, from about x = 423 to 481 at y = 510, in pixels from
  the tree's corner. Point along it.
- Right answer: "At 10:44 pm, the shrine lit your taper", wherever the pointer is on that line and
  clear of the trunk. The page says "Point at any branch to trace it back to the match", and README.md
  relies on pointing to name brief flames.
- What it did: x = 423 and 435 are right. At 445 and 452 nothing is chosen, so the panel goes on
  describing the last flame that was pointed at. At 460 and 466, some 15 to 20 pixels from the trunk,
  it traces the shrine and says "the match lit the shrine".
- It happens in ordinary play too. Save `play_festival(2, :wide, 2)`, from balance.tests, and continue
  it. The middle of the branch of the taper that was lit at 5:41 am, at (668, 134) in the same window,
  gives the shrine's flame of 12:35 am. All four wide festivals that I measured had such places.

**2. A name runs off the edge of the upright tree, on the page and in the saved picture.**
- Input: save `play_festival(5, :tall, 3)`, continue it in a window of 390 by 800, and press "Save the
  tree". Look at the rightmost branch, which ends just before 5 am.
- Right answer: "Chestnuts", whole. README.md lets a brief flame go unnamed in a crowded tree, but this
  one burned for hours, and has room beside it.
- What it did: it shows "Chestnu", cut by the picture's edge. In the same picture, "Jade" and "Books"
  are printed over each other at about 3:40 am. By an estimate of the names' widths, one runs over the
  edge in 8 of upright festivals 1 to 20, and in none of the wide ones.

### For the owner to decide

These do what README.md or the ticket says, but each can cost a player something.

- **Another tab can erase a later morning without asking.** With night 4's morning saved, I bought a
  taper in a tab that was still on the first morning, and the save went back three nights. I also
  paused a first night of `?festival=1`, had another tab save that festival's fourth morning, and lost
  the first night. That cleared the save. You've said that tabs are right as they are. Should these
  two ask first?
- **A nearly spent spare keeps a bought candle out of the shrine.** With 2 seconds in the shrine, a
  spare of 29 seconds and two candles just bought, the morning's one change gives the shrine 29
  seconds. The line under the button does say so. Should the player be able to choose the whole one?
- **A refused spare can be the one that would last longer.** This bears on README.md's open question.
  With 100 seconds in the shrine under a long wick, a spare of 90 is refused. Left alone, the shrine's
  candle lasts 50 seconds, and the trimmed spare would last 70.

### What I tried

- **The proved rules,** in 60 festivals of random play on both squares, which had 300 nights and 216
  changes of candle. I checked at each tick that wax fell and that each new flame touched its parent,
  and between errands that a flame weakened just when its own wind was too strong. Every lineage reached
  the match, and every morning read back the same from its JSON after each purchase or change.
- **The built page, in Chromium,** by mouse, touch and keys: pausing, Caps Lock, a double click on "Begin
  the festival", zooming and saving the tree, and replaying. The welcome, the morning and the square
  fitted 14 windows, from 320 by 568 to 1920 by 1000.
- **Saving:** two tabs, full storage, which gets a warning, and a shrine with one tick of wax.
- **The largest inputs:** festival numbers of 0, -5, both ends of 64 bits and beyond, and a festival of
  4,801 flames, whose tree took about two seconds to appear.
- **What's called proved,** by making slips in a copy. All 207 claims still held when a festival was
  begun over a saved one without asking, when the shrine took a stall's wax overnight, and when the
  button that changes the candle also bought a taper. The program does none of those. I didn't run the
  tests against these slips.

I didn't listen to the sound, or try another browser or a real phone.

## 2027-01-08, of a47f7c7

This second review looked where the first didn't: at the list and the tree used together, the moment
when a night ends, the keyboard's focus, and the rules as JavaScript. It found two more bugs. The code
hasn't changed, so the two above still stand.

### Bugs

**1. With the list open, one tap on the tree can change the shrine's candle or open the market.**
- Input: save `play_festival(1, :tall, 1)`, from balance.tests, and continue it on a touch screen of
  390 by 800. Open "Every flame, as a list", and scroll back until the page is 296 pixels from its top.
  Tap the gold trunk once, at (205, 120) in the window.
- Right answer: the tap traces that branch and changes nothing else, as it does while the list is shut.
  The page says "Point at any branch to trace it back to the match".
- What it did: the page jumped about 400 pixels while the finger was down, and the same tap pressed
  "Change the shrine's candle". That was saved, and can't be undone.
- With the page at its very top, one tap at (270, 320) pressed "Open the market" instead. Night 2 began
  with the shopping unfinished, and only a reload gets the morning back. Both happened with the finger
  down for 50, 100 and 200 milliseconds.
- Most taps press nothing, but still throw the traced tree out of view, and so does a pinch to zoom.
  With a mouse, in a window of 800 by 1100, just moving over a branch scrolls most of the tree away.

**2. A name is printed over an hour on the wide tree.** It's small, and akin to the last review's second.
- Input: save `play_festival(1, :wide, 1)`, continue it in a window of 1280 by 800, and look at the
  leftmost tip.
- Right answer: "5:00 am" and "Fortunes" can both be read. There's room above the tip.
- What it did: the name's first letters lie on top of the "am".

### For the owner to decide

- **Should an ending take clicks before it can be seen?** It replaces the square two seconds after the
  night ends, and its buttons work while it's still fading in. At 1280 by 800, a click on what had just
  been the square pressed an invisible "Another night", which dropped the unsaved tree. After a
  festival's dawn, such a click changed the shrine's candle for good.
- **Should the words about a flame stay in view?** On a morning they're below the window's edge at 1366
  by 650 and at 390 by 800, so pointing gilds a branch but seems to name nothing. At 1280 by 800 they
  show, until pointing with the list open scrolls them away.
- **Should the letter keys work on a keyboard that isn't Latin?** With a Russian layout's letters, the
  S key didn't walk and the P key didn't pause.

### What I tried

- **The released page, in Chromium:** I played a second night to its morning, and a fifth to the win.
  The score, the best score, the cleared save and the replay were right. The list had no blank stretch
  as I scrolled through that festival.
- **Doing things twice:** double presses on "Continue the festival" and "Open the market" in five
  windows, turning the phone six times, and three nights in a row. Nothing was pressed by mistake, and
  no painting was left running.
- **Keys and the focus:** letting go of a key after "Pinch taper" had become disabled, and leaving the
  help by P, Escape and a click outside it. No key stuck.
- **Saving:** storage that's refused outright, which gets a warning and still plays, and saved festival
  numbers just past 2^53 and at both ends of 64 bits, which came back exactly.
- **The rules:** their 123 tests pass as JavaScript too. In 200 nights of random errands on both squares,
  among the carts and carrying screens, no errand took 9 seconds and no screen left the square.
- **The sound,** by watching the wind's volume. It goes to zero on muting, on a pause and at the end.

Touch and the Russian keys were emulated. I didn't listen, or try another browser or a real phone. As
the issue asked, I didn't check again what README.md calls proved.
