# Reviews

Bugs 1 to 5 below have been fixed, and the owner has answered the questions. README.md says what
holds today.

## 2027-01-09, of 6ba2f09

Three bugs, all on touch screens, and none in the game's rules. They were seen in the built page, in
headless Chromium with touch emulation. No real phone or other browser was tried.

### Bugs, worst first

**1. A pinch in the pause menu leaves the climb with no controls, and can't be undone there.**

- Input: on a touch screen of 390 by 800, begin a climb and tap Pause. Spread two fingers on the
  menu's text, around (150, 450), until the page is 1.33 times its size. Tap "Keep climbing".
- Right answer: she can be played, or the player can zoom back out. README.md says that a touch
  screen gets buttons, and the ticket that the arrow "goes by what the window really shows".
- What it did: the climb went on enlarged, showing x = 38 to 330 and y = 113 to 713 of the page.
  Pause was off the screen, and so was all but a sliver of the touch buttons. Pinching and dragging
  did nothing, at five heights from top to bottom, and the clock kept running. On the floor of tower
  1's Drying Loft at x = 700, neither step 26 nor its arrow was on the screen.
- A reload would lose the climb. The way out is to make the window lose the focus, and then pinch
  the menu that opens, but nothing tells the player so. A pinch on the title carries into the climb
  too. That one could be undone, on the strip of the header that still showed.

**2. In a small window, such as half of a phone's screen, Pause is off the screen and the hint hides
her.** The last session's note mentions part of this, but README.md doesn't.

- Input: on a touch screen of 360 by 400, 412 by 420 or 390 by 380, begin tower 1.
- Right answer: Pause is in view, as it is at 412 by 421. With no Esc key, it's the only control
  that leads to starting again or to another tower.
- What it did: Pause was at x = 443 to 487, wholly past the right edge. The sound button, at 399 to
  443, was wholly or mostly past it. At 360 by 400 the clock was too.
- At 480 by 320, walk along the ground to x = 440. She should be in plain view, but the hint is 135
  pixels tall, with a word or two on each line, and covers all of her. At 390 by 380 it also runs
  under two of the touch buttons.
- At 390 by 380, win tower 999. A time of 4:51 and 0 caught run together as "4:510", and "Climb it
  again" is cut off at "Clim".

**3. Pause ignores a tap while the other thumb is on a touch button.**

- Input: on a touch screen of 390 by 800, hold the left button, and tap Pause with a second finger.
- Right answer: the climb pauses, as it does by Esc with a key held. The game is played with two
  thumbs, and its other buttons work together.
- What it did: nothing, either then or when the thumb was lifted. The same tap alone pauses it.

### For the owner to decide

- **The arrow goes when any of the next step is in view,** as the ticket asks. On the floor of tower
  1's Drying Loft at 390 by 800, facing left at x = 504, there's no arrow, and all that shows of
  step 26 is 8 screen pixels at the very edge. A dry step would show nothing. Should it stay until
  more of the step is in view?
- **The pause menu covers the arrow's tail** at 390 by 800, and at 390 by 380 the arrow lies on the
  edge of the spin button. README.md allows both, and the ticket says that no button or words cover
  it. Neither got in the way of play.
- **The bowl catches nothing during a spin,** though it has room. Under the drip at the foot of
  tower 1, ten drops bounced off it in one spin. The claims allow that, and README.md now says so.

### What was tried, and held

- Towers 6 and 999, climbed by keys at 390 by 800. The arrow's side and height were compared with a
  separate calculation on each floor and before each wide gap, facing both ways. Then the results at
  six sizes, and "Next tower", from 999 to 1 too.
- The header and hints of tower 2, at eleven phone sizes from 568 by 260 to 280 by 653.
- Starting again four times, long presses of Enter, Space and Esc in the menu, odd tower numbers in
  the field and the address, and storage that's full or blocked.
- 40 towers by the rules, with random falls, spins and spills. Nothing went through a step, the
  water added up, every arrow was right, and the longest flight was 204 ticks.
- README.md only samples the 5-second flight and the draining. So 17 million drops were followed in
  all 999 towers, by a copy of the drop's rules in C. Each reached a floor. With bounces at random,
  the longest flight was 276 ticks of the 300 allowed.
- Nobody has listened to the sound yet.

## 2027-01-09, a second review, of 4ca2835

The code is the same as above, so bugs 1 to 3 still stand. This review looked at the browser's
settings, the released JavaScript, the sound and where the leaks' water goes. It found two more
bugs, each with a setting for poor sight, and none in the game's rules. Both were seen in the
released page, in headless Chromium, with the setting emulated. No real phone was tried.

### Bugs, worst first

**4. On an upright phone with its page zoom turned up, the jump and spin buttons are off the
screen.** Bug 2 is about short windows and the header. This is about narrow ones and the buttons.

- Input: begin any tower on a touch screen of 206 by 457, or of 240 by 533. Those are the windows
  that a page gets on a phone 412 wide at 200% zoom, and on one 360 wide at 150%. The window was
  set to those sizes, in place of the zoom itself.
- Right answer: she can jump. README.md says that a touch screen gets buttons, and no tower can be
  climbed without that one.
- What it did: the jump button was at x = 232 to 304, and the spin button at 238 to 298. So at 206
  neither showed, and at 240 only 8 pixels of one and 2 of the other did. The clock was off the
  screen too. Pinching and dragging, at three heights, brought none of them into view. At 260 by
  563, which is 390 wide at 150%, over half of each button was cut off.

**5. In a light high-contrast theme, the arrow is black on the dark.**

- Input: turn on forced colors with a light theme, as in Windows' contrast themes. In a window of
  390 by 800, begin tower 2 and walk left to the wall. Or stand as in the ticket's case 1.
- Right answer: an arrow that's "easy to see", as the ticket asks. README.md says that it's pink.
- What it did: the arrow was rgb(0 0 0) on a canvas of rgb(10 27 38), a contrast of 1.2 to 1, and
  could hardly be made out. The water and the climber kept their colors. In a dark theme the arrow
  is white.

### For the owner to decide

- **The first wide gap leads to a dry step in 371 towers,** the first being 6, 8 and 10. Step 19 has
  a leak over it, but none of its water gets there. In tower 6 an updraught carries it off. The hint
  on step 18 still says "Jump, and keep holding to float across", with nothing to aim at. If she has
  a bowl, it says to turn it back, which would spill the water that could show the step. A spin
  does show it, and README.md doesn't promise that it's wet. Should it be, as in towers 1 to 5?
- **A pause forgets the keys that are still held.** On step 18 of tower 1, jump from the edge with →
  and Space held. Half a second later press Esc twice, and keep holding both. She stops floating and
  steering, and falls to the floor. Without the pause she lands on step 19.
- **A touch screen gets no buttons if the main pointer is a mouse or a touchpad,** as on a laptop
  with both. README.md says only that a touch screen gets them. The keys still work there.

### What was tried, and held

- All 999 towers were started from the pause menu of the released page. None panicked, and the
  slowest took 64 ms.
- 31 whole climbs of 16 towers, about half with random falls, spins and spills, were played by the
  rules in native code and by the page's keys. The stars, time, drops caught and drops flung agreed
  in each.
- In all 999 towers, the first step of every storey gets wet, and each draught's rise, gap and box
  are as README.md says.
- The clock, at five frame rates from 24 to 240 a second.
- The header in the Long Gallery, with a full bowl, at 15 phone and tablet sizes.
- At the top of tower 596: choosing each of 21 stars, and windows from 1 by 1 to 5120 by 1440.
- Keys after a click on each of the header's buttons, a double click or tap on Pause, Esc many times
  over, and a drag out of the tower's field.
- Muting in two tabs, a damaged saved setting, and a browser in Arabic, Hebrew or German.
- The sound of one whole climb was rendered to samples. It peaked at 0.18 of full scale, so it
  doesn't clip, and its echo dies away. Still nobody has listened to it.
