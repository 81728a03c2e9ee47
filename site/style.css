@import "stet/look";
@import "./layout.css";

@palette { color: #ffc94a; gray: cool }

:root {
  --font-heading: "Iowan Old Style", "Palatino Linotype", Palatino, Georgia, serif;
  --radius: 12px;
  --night: #06121c;
  --water: #9fdcff;
  --gold: #ffc94a;
  --ink: #e9f4fb;
  --faint: #a3bccd;
  --glass: rgb(8 20 34 / 0.8);
  --rule: rgb(159 220 255 / 0.2);
}

html,
body {
  height: 100%;
  margin: 0;
  overflow: hidden;
  background: var(--night);
}

.game,
.game > canvas {
  position: fixed;
  inset: 0;
  width: 100%;
  height: 100%;
}

/* No finger scrolls or zooms during a climb. */
.game.climbing { touch-action: none }

.game {
  --secondary: rgb(159 220 255 / 0.12);
  color: var(--ink);
  outline: none;
  transform-origin: 0 0;
}

h1,
h2 {
  margin: 0;
  font-family: var(--font-heading);
  font-weight: 400;
}

button.primary {
  background: var(--gold);
  color: #2b1c00;
}

.eyebrow {
  margin: 0;
  color: var(--water);
  font-size: 0.78rem;
  letter-spacing: 0.2em;
  text-transform: uppercase;
}

@keyframes appear {
  from { opacity: 0 }
}
