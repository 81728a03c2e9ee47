# Stairs Made of Drips

Climb an invisible tower by watching where the water splashes. Nothing can be seen but the water
and the climber. Leaks run along hidden steps and drip off their ends, and the higher she goes, the
more steps are dry. From tower 2 the drops also show hidden draughts, which she rides under her
umbrella. On the roof the day breaks, and the whole staircase appears, with a star for every landing
that was made on faith.

It's a page written in Stet, and drawn on a 2D canvas. Stet's pages are experimental, and this one
has only been tried in Chromium.

    stet run --watch    # serves it at http://127.0.0.1:8080 (needs Node 22.15 or later)
    stet prove
    stet test           # needs Chromium, and takes a few minutes
    stet test --scripts # also runs test/, which needs Python 3
    stet release        # writes the site to site/dist

## How to play

| Keys | |
|-|-|
| ← → or A D | Walk. |
| Space, ↑ or W | Jump. Keep holding to float, or to ride a draught. |
| ↓ or S | Turn the umbrella over to catch drips, or back again. |
| X or E | Spin, and fling up to 18 of the drops that she caught. |
| Esc | Pause, start again or choose another tower. |

The letters go by their places on a US keyboard, and the key that types X always spins. A pause lets
go of every key. Touch buttons show only where touch is the main pointer, and the camera keeps her
clear of them wherever she stands. Pause and the sound button take a tap while another finger is
down, but the menus' own buttons ignore a second finger. Under forced colors the water gauge's bar
doesn't show, though its count does. There are 999 towers, and `?tower=12` links to one.

- The umbrella holds 36 drops. It can't float while it's a bowl, and turning it back spills it. A
  spin that empties it turns it back too, even in mid-air.
- A drop that isn't caught bounces off the umbrella, three times at most, and then slips past it.
  One that an updraught has lifted also slips past once it has been in the air for 1.5 seconds, so
  that no flight lasts over 5.
- A step stays wet for 14 seconds after the last drop has run over it.
- From tower 6, the first wide gap may lead to a dry step.
- She and the drops pass through steps from below. Each of the five storeys has a floor from wall to
  wall, so a fall costs one storey at most.
- A landing is *on faith* if it's her first on that step, and she hadn't seen the place, which is
  the spots that are level with her feet and within 16 pixels of them. She has seen it if any showed
  water when she last stood on a step, even if it has dried since, or if a drop of hers has wetted
  any since then. Other water that arrives while she's in the air doesn't count against her.
- A drop is *hers* once she has flung or spilled it. It stays hers as it runs, drips or bounces,
  until it drains or is caught again.
- While she stands or walks, a small pink arrow points to the water on the next step, if there's
  some and all of it is off the same side of the screen. It's at that edge, with its tip level with
  the step's top. The *next* step is the one after the step or floor that she's on, even after a
  fall. The step's dry part never counts. The arrow goes as soon as the step has dried, any wet spot
  of it is in view, or she's in the air. There's none on the title, at the top, or in a window that
  shows both walls. Like the other hints, it stays behind the pause menu. It stays pink in a
  high-contrast theme. A floor may get an arrow, as any other step may.

## Small windows

The game fits any window of at least 206 by 457, 360 by 380 or 480 by 320, with touch or with keys.

- Every button and figure of the climb is wholly in view, and none overlaps another. Those buttons
  are at least 44 pixels each way.
- Once the camera has settled, no hint covers her, a button or a figure, and no button covers her.
- Nothing in the title, the pause menu or the results runs together or is cut off at the side. They
  may scroll up and down, and the smallest upright windows need a scroll to show the results'
  figures.

A pinch enlarges the title, the pause menu and the results. A climb always fills just what's on the
screen, however the page was left, and no finger zooms it.

## Draughts

A draught is a fixed box of moving air within one storey, over the gap of one jump. That jump is too
high or too far without it, even at a run.

- A tower has half as many as its number, rounded down, and six at most. Tower 2's is an updraught,
  tower 3's is a side draught, and later towers have both kinds.
- The Cistern has none, and no other storey has more than one of each kind. Two towers in a row
  never have one at the same jump.
- Up to tower 5, a leak drips through each one, and is blown onto the next step. From tower 6, at
  least one and up to half are *dry*: no water enters them but by her doing. She can hop to their
  take-offs from a leak, with a full bowl. The Long Gallery's are never dry.
- An updraught leads to a step that's 120 to 136 pixels up and 72 to 80 across, and a side draught
  to one that's 66 to 70 up and 192 across. The box fills the gap, from 8 pixels over the take-off
  to 24 over that step, or for a side draught 96 if the floor above leaves room. Water on that step
  runs away from the draught.
- A draught carries every drop that's in the air inside it. It carries her while her feet are inside
  it, she's in the air, jump is held and the umbrella is open.
- While it carries her, her scarf streams the way that it blows and her umbrella billows.
- Only towers 2 and 3 have a hint at the take-off. At the top every draught appears, with arrows.

Here is just how they're moved, in pixels and ticks. A box has its left and bottom edges, and not
its right and top ones. What counts is where a drop or her feet are as the tick begins.

- **An updraught** takes the speed upward that the drop or she would have had in still air, and adds
  0.9, but only up to a speed of 4. It always adds at least 0.2. Gravity takes 0.4 in each tick, so
  a falling drop gains 0.5 until it's rising at 4, and a jump slows to 4 by 0.2 in each tick.
- **A side draught** adds 0.6 to a drop's speed downwind in each tick, with no limit. She steers
  toward a speed of 3.2, 0 or -3.2, by up to 0.4 in each tick. The draught moves that aim 2.8
  downwind, and then adds 0.2 to her speed. So she settles at 3 with no arrow held, at 6.2 with the
  wind, and at 0.2 against it. It doesn't change how either of them falls.
- **The top 12 pixels of an updraught** are a side draught as well, for both of them, and blow
  toward the next step. Otherwise a drop would bob there for ever.

## The rules that it keeps

The proofs are about the game's rules, in `site/src/rules/`, and hold for any tower and any keys. A
*tick* is a sixtieth of a second. The rules below share three gaps:

- No proof rules out a crash.
- That the page hands the keys to the rules, and shows what they say, is only tested.
- For a drop, the proofs say where one tick takes it from the speed that it has. That it keeps its
  new speed for the next tick is only tested, and so is the strength of gravity.

**Drops and the climber collide with exactly the same hidden shapes.** Both are moved by one
function, `Body.moved`, which isn't told whose body it has.

- Proved, of every tick of a game: neither she nor any drop goes down through a step, or rests
  anywhere but on one of that tower's steps. Only a step or an updraught holds her up, and only
  those or the umbrella cut a drop's fall short. She never falls under a floor that she has stood
  on.
- Proved: she can only jump from a step, or within 7 ticks of leaving one, and then just once. An
  updraught never speeds her up past 4 pixels a tick, except in the tick of a jump.
- Proved: a drop only appears at a leak or her umbrella, and only vanishes at a drain or her
  umbrella. In between it makes one move in each tick, and moving never doubles it.
- Only tested: how fast she falls or floats, that the leaks drip, which way a drop runs or bounces,
  and that it drains away in the end, wherever she holds the umbrella.

**A draught carries the drops and the floating climber in exactly the same places, and the same
way.** Both ask one function, `wind_at`, which isn't told whose body it has.

- Proved: there's wind just for what's in the air inside a draught's box, and it blows as that
  draught does. Put a drop where she's floating, and the wind takes both of them off their courses
  in the same direction, whatever their speeds and however she steers, unless a wall or a step stops
  one.
- Proved: outside a draught, both move as they would in a tower with none. So does she while she
  stands, has let go of jump or holds a bowl.
- Proved: what a draught adds to a drop's move in one tick, and to her move across, is as "Draughts"
  says. How fast she rises is proved only as a limit, and its numbers are tested.
- Only tested: that no drop is in the air for over 5 seconds at a stretch, and that each one drains.
  Drops are let go in and around every draught of all 999 towers, and bounced at random by an
  umbrella that can be anywhere. That's a sample of the places, and not all of them.
- Only tested, in all 999 towers: how many draughts there are and where, which are dry, that she can
  bring water to those, that she can't get past one in still air, and that a spin sends three drops
  through each. So is that the step beyond is on the screen, at twelve sizes.

**Water shows just where it has been.**

- Proved: a drop that rests on a step wets the spot under it, and every wet mark lies wholly on a
  step. No other spot gets wet, except at a drain that a drop could have reached in that tick.
- Proved, of the two functions that make splashes: each splash is under a drop, at such a drain, or
  at the umbrella.
- Only tested: that the marks are drawn in the right place, in every storey of tower 1, and that
  they stop showing once they have dried.

**Each required jump is checked against her real reach when the tower is built.** A pilot tries the
jump from each step to the next with the game's own climber and the tower's draughts, from a
standstill and 12 pixels short of the edge. This is checked on every build, and a build that failed
would panic.

- Proved: no tower can exist without having passed. So each step has a place from which some keys
  take her to the next, from a standstill. The game moves her by the same rule as the pilot, except
  that a bowl doesn't float.
- Only tested: that all 999 towers do pass, how high and far she jumps, and that she can get from
  each landing to the next take-off. She climbs all 999 in one go without the water, 12 in the whole
  game, and two by the page's keys.

**A spin throws only drops that were caught, one for one.**

- Proved: the drops that were caught always equal those held, thrown and spilled. Each one caught
  was taken from the tower's drops as it fell into the umbrella.
- Proved: a bowl with room takes every drop that's falling in its mouth as a tick ends. But it takes
  none while she spins, and never one that counts as still flying from a spin.
- Proved: a spin throws one drop in each tick, on a step or in mid-air, and each leaves the umbrella
  and adds just one to the air. Nothing is thrown or spilled unless she spins or turns it.
- Proved: a thrown or spilled drop starts at the umbrella. That means within 26 pixels of her to
  either side, and 33 to 68 over her feet.
- Only tested: which drops count as flying from a spin, where a spin sends them, that it sends the
  same fan in mid-air, that a spin at the take-off shows the next step (in every tower), and that no
  drop skips the bowl between two ticks, however she jumps. The specks of spray at a splash are
  decoration, and wet nothing.

**Every landing made on faith is listed.**

- Proved: a landing is listed, with its step and place, just when three things hold. It's her first
  on that step. No water wetted the place in the 14 seconds before she left her last step. And no
  drop of hers has wetted it since. Nothing else changes the list, and each landing is listed under
  just one storey.
- Proved: a drop that she flings or spills is hers, one from a leak isn't, and no move or bounce
  changes that. Each drop of hers that rests on a step counts as wetting it, and no other drop does.
- Only tested: that a drop of hers counts in the very tick that it drains, which storey a landing is
  in, the chime, and the stars and the paths that are drawn at the top. In 40 climbs with random
  spins, spills and falls, the stars are compared with those of a referee that follows her drops.

**The climb is won just when she lands on the roof.** That's proved, and so is that it stays won and
stops the clock. That the results come then, and not a step earlier, is only tested.

**An arrow only points to water on the next step, and tells nothing of a dry place.**

- Proved, wherever the screen's edges are: there's an arrow just when she's on a step, some spots of
  the next one show water, and all of those are beyond the same edge, left or right. It points to
  that side, at their height. While she's on the screen, it never sends her away from them. There's
  none once the climb is won, or if both walls are in view.
- Proved: if the same spots show water on the next step in two games, they get the same arrow,
  however their dry places differ.
- Checked by the compiler: finding the arrow only reads the game, so it can't change a climb.
- Only tested: that those edges are the ones that the canvas shows, as the camera moves and after a
  resize, where the arrow is drawn, its size, and that the title has none. So is that it's clear of
  the buttons and figures once the camera has settled, and of the other hints on the ground at six
  upright sizes. Where it does come onto one, it lies on top and lets a touch through. That it's on
  top was only seen in a picture.

**Nothing but water and the climber shows until the top.** The mist and the pool count as water.
There's also a second of sparks at a landing on faith, and the figures and hints over the canvas.

- Proved: the *painters*, which draw the canvas, see the game through a `Sight`. That has the
  tower's steps and draughts just when the climb is won.
- Checked by the compiler: nothing else draws on the canvas, and the game is private to
  `session.stet`. No file outside `rules/`, even that one, can call the builder or read a game's
  tower, except through a `Sight`.
- Proved, as above: the arrow goes by nothing but water. That the page's arrow does too is tested on
  every step of four storeys of tower 12, and as a spin's water comes and dries in tower 1.
- Only tested: what the painters draw. The tests read the canvas's pixels:
  - In every storey of tower 1, wet spots shine, and dry steps, the walls and the air are plain
    dark. Dry steps stay dark in every frame of sample jumps, floats, spins and falls.
  - On a ride in towers 2 and 6, the draught's air is dark in every frame, and her scarf streams.
  - At the top of tower 1, every step and star shows. At the top of tower 12, all six draughts show
    with their arrows, and no star reaches over the roof where she stands.
- Left to those tests: that no other function of the rules gives a step or a draught away, and that
  nothing finds one by playing a copy of the game ahead. They read only the canvas and the arrow,
  and look for steps on the canvas only in tower 1.

**The controls, hints and figures are only tested,** and so is the solid backing that keeps water
out of the storey's name and the figures.

- The rules of "Small windows" are measured in 93 windows, with touch and with a mouse, in the
  fonts that the tests find. The climb is measured with its longest hint and storey's name.
- A script pinches and drags the built page at random, at 390 by 800, and expects the climb's
  controls to be where they were. No real phone was tried.
- Another script finds a contrast of at least 3 to 1 for the arrow, and every other icon of the
  title and the climb, in a light and a dark theme, with and without forced colors.
- At twelve sizes, the results show "More storeys" until the end of their list is in view.
- The notes that are chosen for the sound have a test, but nobody has listened to them.

## The code

- `site/src/rules/` is the game, in whole numbers at 60 ticks a second, with no vars or views.
  `draught.stet` is how the air moves things. The builder places draughts by `rides.stet`, and
  checks their water by `watering.stet`.
- `site/src/paint/` draws it, from a `Sight`. `drips.stet` paints the water, and is never given the
  steps.
- `site/src/` has the state (`session`, `input`), the frame loop (`stage`), where the camera looks
  (`framing`), the sound and the views. `hud` lays the arrow over the canvas, from
  `rules/arrow.stet` and the part of the tower that `stage` last drew. `pinch` follows the part
  of an enlarged page that's on the screen.
- `test/` has scripts that drive the built page in Chromium, for what a page test can't set up.

It uses Stet's look, icons and dialog. It leaves out widgets/shortcuts, which runs a command at a
press where the game needs to know what's held, and extra/zoomable, which would enlarge the canvas's
pixels where the game's own camera redraws them sharp.
