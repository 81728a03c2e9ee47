# Stairs Made of Drips

Climb an invisible tower by watching where the water splashes. Nothing can be seen but the water
and the climber. Leaks run along hidden steps and drip off their ends, and the higher she goes, the
more steps are dry. On the roof the day breaks, and the whole staircase appears, with a star for
every landing that was made on faith.

It's a page written in Stet, and drawn on a 2D canvas. Stet's pages are experimental, and this one
has only been tried in Chromium.

    stet run --watch    # serves it at http://127.0.0.1:8080 (needs Node 22.15 or later)
    stet prove
    stet test           # needs Chromium, and takes a minute or two
    stet release        # writes the site to site/dist

## How to play

| Keys | |
|-|-|
| ← → or A D | Walk. |
| Space, ↑ or W | Jump. Keep holding to float. |
| ↓ or S | Turn the umbrella over to catch drips, or back again. |
| X or E | Spin, and fling up to 18 of the drops that she caught. |
| Esc | Pause, start again or choose another tower. |

A touch screen gets buttons for these. There are 999 towers, and `?tower=12` links to one.

- The umbrella holds 36 drops. It can't float while it's a bowl, and turning it back spills it. A
  spin that empties it turns it back too, even in mid-air.
- A step stays wet for 14 seconds after the last drop has run over it.
- She and the drops pass through steps from below. Each of the five storeys has a floor from wall to
  wall, so a fall costs one storey at most.
- A landing is *on faith* if it's her first on that step, and no water shows within about 16 pixels
  of her feet. Landing again where she has stood is memory, and doesn't count.

## The rules that it keeps

**Drops and the climber collide with exactly the same hidden shapes.** Both are moved by one
function, `Body.moved`, which isn't told whose body it has. It's proved that a move of hers or of a
drop's never goes down through a step, that throughout a game neither rests anywhere but on one of
that tower's steps, and that every wet mark lies wholly on such a step. That the marks are drawn in
the right place is only tested.

**Each required jump is checked against her real reach when the tower is built.** A pilot tries the
jump from each step to the next with the game's own climber, from a standstill and 12 pixels short
of the edge. This is checked on every build, and it's proved that no `Tower` can exist without
having passed. That all 999 towers do pass is tested. So is that the pilot's jumps add up to a climb
in the game itself, in 12 towers by the rules and in one by the page's keys.

**A spin throws only drops that were caught, one for one.** It's proved that each drop that counts
as caught was taken from the tower's drops, that each one thrown leaves the umbrella and adds just
one there, and that those caught always equal those held, thrown and spilled. Which drops hit the
umbrella, and where a spin sends them, is only tested. The specks of spray at a splash are
decoration, and wet nothing.

**Every landing made on faith is listed.** It's proved that a landing is added to the list, with its
place, just when it's her first on that step and no water was found at her feet, and that the list
is otherwise left alone. Finding that water is only tested.

**Nothing but water and the climber shows until the top.** This is only tested, by reading the
canvas's pixels at a dry step before a spin, after it and once it has dried, and at every step and
star after a whole climb. The controls, hints and figures are also only tested. The notes that are
chosen for the sound have a test, but nobody has listened to them.

The proofs are about calls that return. They don't rule out a panic.

## The code

- `site/src/rules/` is the game, in whole numbers at 60 ticks a second, with no vars or views.
- `site/src/paint/` draws it. `drips.stet` paints the water, and is never given the steps.
- `site/src/` has the state (`session`, `input`), the frame loop (`stage`), the sound and the views.

It uses Stet's look, icons and dialog. It leaves out widgets/shortcuts, which runs a command at a
press where the game needs to know what's held, and extra/zoomable, which would enlarge the canvas's
pixels where the game's own camera redraws them sharp.
