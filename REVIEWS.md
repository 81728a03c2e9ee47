# Reviews

## 2027-01-09, of 6ba2f09

Three bugs, all on touch screens, and none in the game's rules. They were seen in the built page, in
headless Chromium with touch emulation. No real phone or other browser was tried.

### Bugs, worst first

**1. A pinch in the pause menu leaves the climb with no controls, and can't be undone there.**

- Input: on a touch screen of 390 by 800, begin a climb and tap Pause. Spread two fingers on the
  menu's text, around (150, 450), until the page is 1.33 times its size. Tap "Keep climbing".
- Right answer: she can be played, or the player can zoom back out. README.md says that a touch
  screen gets buttons, and the ticket that the arrow "goes by what the window really shows".
- What it did: the climb went on enlarged, showing x = 38 to 330 and y = 113 to 713 of the page.
  Pause was off the screen, and so was all but a sliver of the touch buttons. Pinching and dragging
  did nothing, at five heights from top to bottom, and the clock kept running. On the floor of tower
  1's Drying Loft at x = 700, neither step 26 nor its arrow was on the screen.
- A reload would lose the climb. The way out is to make the window lose the focus, and then pinch
  the menu that opens, but nothing tells the player so. A pinch on the title carries into the climb
  too. That one could be undone, on the strip of the header that still showed.

**2. In a small window, such as half of a phone's screen, Pause is off the screen and the hint hides
her.** The last session's note mentions part of this, but README.md doesn't.

- Input: on a touch screen of 360 by 400, 412 by 420 or 390 by 380, begin tower 1.
- Right answer: Pause is in view, as it is at 412 by 421. With no Esc key, it's the only control
  that leads to starting again or to another tower.
- What it did: Pause was at x = 443 to 487, wholly past the right edge. The sound button, at 399 to
  443, was wholly or mostly past it. At 360 by 400 the clock was too.
- At 480 by 320, walk along the ground to x = 440. She should be in plain view, but the hint is 135
  pixels tall, with a word or two on each line, and covers all of her. At 390 by 380 it also runs
  under two of the touch buttons.
- At 390 by 380, win tower 999. A time of 4:51 and 0 caught run together as "4:510", and "Climb it
  again" is cut off at "Clim".

**3. Pause ignores a tap while the other thumb is on a touch button.**

- Input: on a touch screen of 390 by 800, hold the left button, and tap Pause with a second finger.
- Right answer: the climb pauses, as it does by Esc with a key held. The game is played with two
  thumbs, and its other buttons work together.
- What it did: nothing, either then or when the thumb was lifted. The same tap alone pauses it.

### For the owner to decide

- **The arrow goes when any of the next step is in view,** as the ticket asks. On the floor of tower
  1's Drying Loft at 390 by 800, facing left at x = 504, there's no arrow, and all that shows of
  step 26 is 8 screen pixels at the very edge. A dry step would show nothing. Should it stay until
  more of the step is in view?
- **The pause menu covers the arrow's tail** at 390 by 800, and at 390 by 380 the arrow lies on the
  edge of the spin button. README.md allows both, and the ticket says that no button or words cover
  it. Neither got in the way of play.
- **The bowl catches nothing during a spin,** though it has room. Under the drip at the foot of
  tower 1, ten drops bounced off it in one spin. The claims allow that, and README.md now says so.

### What was tried, and held

- Towers 6 and 999, climbed by keys at 390 by 800. The arrow's side and height were compared with a
  separate calculation on each floor and before each wide gap, facing both ways. Then the results at
  six sizes, and "Next tower", from 999 to 1 too.
- The header and hints of tower 2, at eleven phone sizes from 568 by 260 to 280 by 653.
- Starting again four times, long presses of Enter, Space and Esc in the menu, odd tower numbers in
  the field and the address, and storage that's full or blocked.
- 40 towers by the rules, with random falls, spins and spills. Nothing went through a step, the
  water added up, every arrow was right, and the longest flight was 204 ticks.
- README.md only samples the 5-second flight and the draining. So 17 million drops were followed in
  all 999 towers, by a copy of the drop's rules in C. Each reached a floor. With bounces at random,
  the longest flight was 276 ticks of the 300 allowed.
- Nobody has listened to the sound yet.
