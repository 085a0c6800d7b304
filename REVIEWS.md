# Reviews

## 2027-01-08, of 4d5bca7

I found two small bugs, both in the tree's picture, and none in the rules, the purse or the saving.

### Bugs

**1. Pointing at a brief flame's branch names another flame.**
- Input: in a window of 1280 by 800, open `?night=1` and strike the match. Press E, wait 2 seconds and
  press X. Wait 20 seconds, press E, wait a quarter of a second and press X. Let the square go dark.
  The second taper is a level branch at 10:44 pm, from about x = 423 to 481 at y = 510, in pixels from
  the tree's corner. Point along it.
- Right answer: "At 10:44 pm, the shrine lit your taper", wherever the pointer is on that line and
  clear of the trunk. The page says "Point at any branch to trace it back to the match", and README.md
  relies on pointing to name brief flames.
- What it did: x = 423 and 435 are right. At 445 and 452 nothing is chosen, so the panel goes on
  describing the last flame that was pointed at. At 460 and 466, some 15 to 20 pixels from the trunk,
  it traces the shrine and says "the match lit the shrine".
- It happens in ordinary play too. Save `play_festival(2, :wide, 2)`, from balance.tests, and continue
  it. The middle of the branch of the taper that was lit at 5:41 am, at (668, 134) in the same window,
  gives the shrine's flame of 12:35 am. All four wide festivals that I measured had such places.

**2. A name runs off the edge of the upright tree, on the page and in the saved picture.**
- Input: save `play_festival(5, :tall, 3)`, continue it in a window of 390 by 800, and press "Save the
  tree". Look at the rightmost branch, which ends just before 5 am.
- Right answer: "Chestnuts", whole. README.md lets a brief flame go unnamed in a crowded tree, but this
  one burned for hours, and has room beside it.
- What it did: it shows "Chestnu", cut by the picture's edge. In the same picture, "Jade" and "Books"
  are printed over each other at about 3:40 am. By an estimate of the names' widths, one runs over the
  edge in 8 of upright festivals 1 to 20, and in none of the wide ones.

### For the owner to decide

These do what README.md or the ticket says, but each can cost a player something.

- **Another tab can erase a later morning without asking.** With night 4's morning saved, I bought a
  taper in a tab that was still on the first morning, and the save went back three nights. I also
  paused a first night of `?festival=1`, had another tab save that festival's fourth morning, and lost
  the first night. That cleared the save. You've said that tabs are right as they are. Should these
  two ask first?
- **A nearly spent spare keeps a bought candle out of the shrine.** With 2 seconds in the shrine, a
  spare of 29 seconds and two candles just bought, the morning's one change gives the shrine 29
  seconds. The line under the button does say so. Should the player be able to choose the whole one?
- **A refused spare can be the one that would last longer.** This bears on README.md's open question.
  With 100 seconds in the shrine under a long wick, a spare of 90 is refused. Left alone, the shrine's
  candle lasts 50 seconds, and the trimmed spare would last 70.

### What I tried

- **The proved rules,** in 60 festivals of random play on both squares, which had 300 nights and 216
  changes of candle. I checked at each tick that wax fell and that each new flame touched its parent,
  and between errands that a flame weakened just when its own wind was too strong. Every lineage reached
  the match, and every morning read back the same from its JSON after each purchase or change.
- **The built page, in Chromium,** by mouse, touch and keys: pausing, Caps Lock, a double click on "Begin
  the festival", zooming and saving the tree, and replaying. The welcome, the morning and the square
  fitted 14 windows, from 320 by 568 to 1920 by 1000.
- **Saving:** two tabs, full storage, which gets a warning, and a shrine with one tick of wax.
- **The largest inputs:** festival numbers of 0, -5, both ends of 64 bits and beyond, and a festival of
  4,801 flames, whose tree took about two seconds to appear.
- **What's called proved,** by making slips in a copy. All 207 claims still held when a festival was
  begun over a saved one without asking, when the shrine took a stall's wax overnight, and when the
  button that changes the candle also bought a taper. The program does none of those. I didn't run the
  tests against these slips.

I didn't listen to the sound, or try another browser or a real phone.
