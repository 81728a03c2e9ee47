# Stairs Made of Drips

This is a game about climbing an invisible tower by watching where the water splashes. Leaks run
along hidden steps and drip off their ends, and the higher the climber goes, the more steps are dry.
She can catch drips in her umbrella and fling them to find the next step, or she can jump on faith.
On the roof the day breaks, and the whole staircase appears, with a star for every landing that was
made on faith.

## Start it

The game is a web page, written in Stet and drawn on a 2D canvas. You need Stet, and Node 22.15 or
later. Run this in the project's folder:

    stet run --watch

1. Open http://127.0.0.1:8080. You'll see the title, and a climber under a red umbrella.
2. Press Space to begin. Water runs down some steps to her right, and a hint says "Wherever water
   runs, there's a step. Jump up."
3. Tap Space, and at once hold → for half a second. She lands on the first step, which shows only
   as a line of water, and the hint goes away.

## How to play

| Keys | |
|-|-|
| ← → or A D | Walk. |
| Space, ↑ or W | Jump. Keep holding to float, or to ride a draught. |
| ↓ or S | Turn the umbrella over to catch drips, or back again. |
| X or E | Spin, and fling the drops that she caught. |
| Esc | Pause, start again or choose another tower. |

Follow the water upward. Where the way is dry, fill the umbrella under a drip, spin at the edge, and
watch where the drops land. From tower 2 the drops also show hidden draughts, which she rides under
her umbrella. A phone or a tablet has buttons in place of the keys.

## What is proved, and what is only tested

The proofs are about the game's rules, and hold for any tower and any keys. None of them rules out a
crash. That the page hands the keys to the rules, and shows what they say, is only tested.

**These things are proved:**

- She and the drops are stopped by the same steps, and rest on nothing else. She can't jump off thin
  air, hang in it, or fall under a floor that she has stood on. She wins just when she lands on the
  roof, which stops the clock.
- Each step has a place from which some keys take her to the next, moving as she does in the game
  with an open umbrella. That's checked on every build, and no tower exists without passing.
- No drop appears, vanishes, stalls or is doubled on its way. Marks are made just where water has
  been, and the two functions that make splashes put them nowhere else.
- The bowl catches just the drops that fall into it while it has room. A spin throws only those, one
  for one, and from the umbrella.
- A draught carries the drops and the floating climber in the same places and the same direction,
  and changes nothing elsewhere. What it adds to a move is proved exactly, except for how fast she
  rises, which is only proved as a limit.
- A landing is listed just when it was made on faith, and the drops that count as hers are just
  those that she let go.
- Given the screen's edges, there's an arrow just when there should be. It points to the water, and
  tells nothing of a dry place.
- The code that draws is given the steps and draughts just when the climb is won. The compiler
  checks that nothing else draws, that the page has no other way to read or rebuild the tower, and
  that finding the arrow can't change a climb.

**These things are only tested:**

- **Movement.** The tests cover gravity, how she falls, floats and jumps, that the leaks drip, how a
  drop runs or bounces, and that it keeps its speed from one tick to the next. That every drop lands
  in time and drains in the end is tried at a sample of places, around every draught and with an
  umbrella that can be anywhere.
- **The towers.** All 999 are tested to pass their check, to have their draughts laid out and
  watered as they should be, and to let a spin show each next step. So is her walk from each landing
  to the next take-off: she climbs all 999 in one go without the water, 12 in the whole game, and
  three by the page's keys.
- **The umbrella.** The tests cover which drops count as flying from a spin, where a spin sends
  them, and that no drop skips the bowl between two ticks, however she jumps.
- **The stars.** The tests cover which storey a landing is in, that a drop of hers counts in the
  very tick that it drains, the chime, and when the results come. A referee that follows her drops
  checks the stars of 40 random climbs.
- **The picture.** The tests read the canvas for wet marks, drying and dry steps only in tower 1,
  for a ride in towers 2 and 6, and for the view from the top in towers 1 and 12. They read the
  arrow's place and size in towers 1, 2 and 12, as the camera moves and the window changes. Nothing
  but these tests of the canvas and the arrow would catch another function of the rules that gave a
  step or a draught away, or one that found it by playing a copy of the game ahead.
- **The page.** The controls, hints and figures are measured in over 100 windows, with touch and
  with a mouse, with the longest hint and storey's name, and in the fonts that the tests find. The
  view past a draught and "More storeys" are tried at 14 sizes. That the arrow is clear of the other
  hints is tried only on the ground, at seven upright sizes, and that it lies on top was only seen
  in a picture. Scripts pinch the page at 390 by 800, and measure its icons' contrast.

Stet's pages are experimental. This one has only been tried in Chromium, and never on a real phone.
The notes that are chosen for the sound have a test, but nobody has listened to them.

## The exact rules

Lengths are in the tower's pixels, and a *tick* is a sixtieth of a second.

### The tower

- There are 999 towers, and `?tower=12` links to one. Each has five storeys, and each storey has a
  floor from wall to wall, so a fall costs one storey at most.
- She and the drops pass through steps from below, and never from above. Only a step or an updraught
  holds her up, and only those or the umbrella cut a drop's fall short.
- She can jump from a step, or within 7 ticks of leaving one, and then just once.
- As a tower is built, a pilot tries the jump from each step to the next, from a standstill and 12
  pixels short of the edge. It uses the game's own climber and the tower's draughts, and a build
  that failed would panic. She can always get from a landing to the next take-off.
- From tower 6, the first wide gap may lead to a dry step.
- Once she has landed on the roof, the climb stays won and the clock stops. The results come only
  after that.

### The water

- A drop only appears at a leak or her umbrella, and only vanishes at a drain or her umbrella. In
  between it makes one move in each tick.
- A drop that rests on a step wets the spot under it, and every wet mark lies wholly on a step. No
  other spot gets wet, except at a drain that a drop could have reached in that tick. A spot shows
  water for 14 seconds after the last drop has run over it.
- A splash is under a drop, at such a drain, or at the umbrella. Its spray wets nothing.
- A drop that isn't caught bounces off the umbrella, three times at most, and then slips past it.
  One that an updraught has lifted also slips past once it has been in the air for 1.5 seconds, so
  that no flight lasts over 5.

### The umbrella

- Turned over, it's a bowl that holds 36 drops and can't float. Turning it back spills it.
- A bowl with room takes every drop that's falling in its mouth as a tick ends. But it takes none
  while she spins, and never one that's still flying from a spin.
- A spin throws up to 18 drops, one in each tick, in the same fan on a step or in mid-air. A spin
  that empties the umbrella turns it back.
- Nothing is thrown or spilled unless she spins or turns it, and the drops that were caught always
  equal those held, thrown and spilled.
- A thrown or spilled drop starts within 26 pixels of her to either side, and 33 to 68 over her
  feet. It's *hers* as it runs, drips or bounces, until it drains or is caught again.

### Landings on faith

A landing is *on faith* if it's her first on that step, and she hadn't seen the place, which is the
spots that are level with her feet and within 16 pixels of them. She has seen it if any showed water
when she last stood on a step, even if it has dried since, or if a drop of hers has wetted any since
then. Other water that arrives while she's in the air doesn't count against her.

Each such landing is listed with its step and place, under just one storey, and nothing else changes
that list.

### Draughts

A draught is a fixed box of moving air within one storey, over the gap of one jump. That jump is too
high or too far without it, even at a run.

- A tower has half as many as its number, rounded down, and six at most. Tower 2's is an updraught,
  tower 3's is a side draught, and later towers have both kinds. Only towers 2 and 3 have a hint at
  the take-off.
- The Cistern has none, and no other storey has more than one of each kind. Two towers in a row
  never have one at the same jump.
- Up to tower 5, a leak drips through each one, and is blown onto the next step. From tower 6, at
  least one and up to half are *dry*: no water enters them but by her doing. She can hop to their
  take-offs from a leak, with a full bowl. The Long Gallery's are never dry.
- From any draught's take-off, the step beyond is on the screen, and a spin sends at least three
  drops through the draught.
- An updraught leads to a step that's 120 to 136 pixels up and 72 to 80 across, and a side draught
  to one that's 66 to 70 up and 192 across. The box fills the gap, from 8 pixels over the take-off
  to 24 over that step, or for a side draught 96 if the floor above leaves room. Water on that step
  runs away from the draught.
- A draught carries every drop that's in the air inside it. It carries her while her feet are inside
  it, she's in the air, jump is held and the umbrella is open. Her scarf then streams the way that
  it blows, and her umbrella billows.

A box has its left and bottom edges, and not its right and top ones. What counts is where a drop or
her feet are as the tick begins. The speeds are in pixels a tick, and a wall or a step still stops
them both.

- **An updraught** takes the speed upward that the drop or she would have had in still air, and adds
  0.9, but only up to a speed of 4. It always adds at least 0.2. Gravity takes 0.4 in each tick, so
  a falling drop gains 0.5 until it's rising at 4, and a jump slows to 4 by 0.2 in each tick. It
  never speeds her up past 4, except in the tick of a jump.
- **A side draught** adds 0.6 to a drop's speed downwind in each tick, with no limit. She steers
  toward a speed of 3.2, 0 or -3.2, by up to 0.4 in each tick. The draught moves that aim 2.8
  downwind, and then adds 0.2 to her speed. So she settles at 3 with no key held to either side, at
  6.2 with the wind, and at 0.2 against it. It doesn't change how either of them falls.
- **The top 12 pixels of an updraught** are a side draught as well, for both of them, and blow
  toward the next step. Otherwise a drop would bob there for ever.

### What can be seen

Until the top, nothing shows but the climber and the water, which includes the mist and the pool.
There's also a second of sparks at a landing on faith, and the figures and hints over the canvas. A
solid backing keeps water out of the storey's name and the figures.

At the top every step appears, and every draught with its arrows. Each landing on faith has a star
and the path of its jump, and no star reaches over the roof where she stands.

### The arrow

While she stands or walks, a small pink arrow points to the water on the next step, if there's some
and all of it is off the same side of the screen. The *next* step is the one after the step or floor
that she's on, even after a fall, and a floor may get an arrow like any other step.

- It's at that edge, with its tip level with the step's top. While she's on the screen, it never
  sends her away from that water.
- The step's dry part never counts, so two games that show the same water there get the same arrow.
- It goes as soon as the step has dried, any wet spot of it is in view, or she's in the air. There's
  none on the title, at the top, or in a window that shows both walls.
- Once the camera has settled, it's clear of the buttons and figures. Where it does come onto one,
  or onto a hint, it lies on top and lets a touch through. Like the other hints, it stays behind the
  pause menu.

### Keys, fingers and themes

- The letters go by their places on a US keyboard, and the key that types X always spins. A pause
  lets go of every key.
- Touch buttons show only where touch is the main pointer. Pause and the sound button take a tap
  while another finger is down, but the menus' own buttons ignore a second finger.
- A pinch enlarges the title, the pause menu and the results. A climb always fills just what's on
  the screen, however the page was left, and no finger zooms it.
- Every icon of the title and the climb has a contrast of at least 3 to 1, in a light or a dark
  theme, with or without forced colors. Under forced colors the arrow stays pink, and the water
  gauge's bar doesn't show, though its count does.

### Small windows

The game fits any window of at least 206 by 457, 360 by 380 or 480 by 320, with touch or with keys.
These lengths are in the window's pixels.

- Every button and figure of the climb is wholly in view, and none overlaps another. Those buttons
  are at least 44 pixels each way.
- Once the camera has settled, no hint covers her, a button or a figure, and no button covers her,
  wherever she stands.
- Nothing in the title, the pause menu or the results runs together or is cut off at the side. They
  may scroll up and down, and the smallest upright windows need a scroll to show the results'
  figures. The results show "More storeys" until the end of their list is in view.

## The code

    stet prove           # proves the claims
    stet test            # needs Chromium, and takes about ten minutes
    stet test --scripts  # also runs test/, which needs Python 3
    stet release         # writes the site to site/dist

**`site/src/rules/` is the game,** in whole numbers, with no vars or views. `game` plays one tick.

- `body` moves her and the drops, and `draught` says how the air blows. Neither is told whose body
  it has.
- `water` keeps account of every drop, and `wetness` of the marks. `leak`, `throws` and `bounce` say
  how a drop sets off, and `drop` how it moves. `umbrella` has the umbrella's shape and its counts.
- `builder` drafts a tower, and lays out its draughts by `draught_placing`. It checks the jumps by
  `reach`, and the water by `watering`.

**`site/src/paint/` draws it,** from a `Sight`, which hides the tower until the climb is won.
`drips` paints the water, and is never given the steps.

**`site/src/` is the page.** `session` keeps the game private, and package.stet stops any other file
from building one.

- `input` gathers the keys and fingers, `stage` runs the frames, and `framing` says where the camera
  looks. `score` chooses the notes, and `sound` plays them. `pinch` follows the part of an enlarged
  page that's on the screen.
- `hud` lays the `header`, the `hints` and the `arrow` over the canvas. The other views are `pad`,
  `menus` and `results`, and `buttons`, `keys` and `clock` have the parts that they share.
- Each view has its style sheet beside it, and `site/layout.css` fits the climb to each window.

**The tests are beside the code,** and most are named for the file that they check.

- The rules' tests play by `autopilot`, start from `situations`, and ask about a game by
  `questions`.
- The page's tests open it by `tabs`, play it by `player`, and measure it by `canvas` and `boxes`,
  at the sizes in `windows`. `layout` checks that everything fits, `hidden` that nothing shows too
  soon, and `summit` what shows at the top.
- `test/` has scripts that drive the built page in Chromium, for what a page test can't set up.

It uses Stet's look, icons and dialog. It leaves out widgets/shortcuts, which runs a command at a
press where the game needs to know what's held, and extra/zoomable, which would enlarge the canvas's
pixels where the game's own camera redraws them sharp.
