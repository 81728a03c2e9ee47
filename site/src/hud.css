.hud {
  position: absolute;
  inset: 0;
  display: flex;
  flex-direction: column;
  pointer-events: none;
}

header {
  position: relative;
  display: grid;
  grid-template: "storey figures buttons" / 1fr auto auto;
  gap: 0.3rem 1.2rem;
  align-items: center;
  padding: 0.9rem clamp(1rem, 2.5vw, 2rem) 0.4rem;
  animation: appear 0.6s;
  pointer-events: auto;
  user-select: none;
}

/* The header's solid backing fades out below it. */
header::after {
  content: "";
  position: absolute;
  inset: 100% 0 auto;
  height: 1.6rem;
  background: inherit;
  mask: linear-gradient(#000, transparent);
}

p { margin: 0 }
h1 { font-size: 1.6rem }

.storey {
  grid-area: storey;
  animation: appear 1.2s;
}

.figures {
  display: flex;
  flex-wrap: wrap;
  grid-area: figures;
  gap: 0 1.3rem;
  font-size: 0.95rem;
  font-variant-numeric: tabular-nums;
}

.figures p {
  display: flex;
  align-items: center;
  gap: 0.4rem;
  white-space: nowrap;
}

.buttons {
  display: flex;
  grid-area: buttons;
  gap: 2px;
  --control-height: 44px;
}

.water { color: var(--water) }
.faith { color: var(--gold) }
.count { min-width: 4.1em }

/* The notch in the middle marks one spin's worth of water. */
.gauge {
  display: flex;
  width: 5.5rem;
  height: 0.5rem;
  overflow: hidden;
  border-radius: 1rem;
  background: var(--rule);
  mask: linear-gradient(to right, #000 48%, transparent 0 52%, #000 0);
}

.gauge span { background: var(--water) }

.hints {
  position: relative;
  display: flex;
  justify-content: center;
  margin: auto 1rem 1.5rem;
}

.hint {
  display: flex;
  align-items: center;
  gap: 0.7rem;
  min-height: 2.9rem;
  padding: 0.5rem 1.1rem;
  border: 1px solid var(--rule);
  border-radius: 14px;
  background: var(--glass);
  font-size: 1rem;
  animation: appear 0.4s;
}

/* The arrow is pink, since water is blue and stars are gold. A moving camera can put it on a button
   or a hint, so it lies over them, and lets a touch through. */
.arrow {
  position: absolute;
  z-index: 1;
  translate: 0 -50%;
  color: #ff7ad1;
  forced-color-adjust: none; /* A theme can't recolor the dark canvas behind it. */
  pointer-events: none;
  animation: appear 0.2s;
}

.arrow :global(svg) { display: block; width: 28px; height: 28px; fill: currentColor }
.to-left { left: 0 }
.to-right { right: 0 }

@media (max-width: 680px) {
  header { grid-template: "storey buttons" "figures figures" / 1fr auto }
  h1 { font-size: 1.3rem }
  .figures { justify-content: space-between; gap: 0 0.5rem }
  .gauge { width: 3.6rem }
  .hint { font-size: 0.9rem }
}

/* A phone on its side has no height to spare, and the top of an updraught has to show. */
@media (max-height: 420px) {
  header { grid-template: "storey figures buttons" / 1fr auto auto; gap: 0.6rem; padding-block: 0.3rem }
  header::after { height: 0.6rem }
  h1 { font-size: 1.15rem; white-space: nowrap }
}

/* A phone with its page zoom turned up, or half of a phone's screen. */
@media (width < 340px), (width < 568px) and (max-height: 420px) {
  header { gap: 0 0.3rem; padding: 0.3rem 0.5rem }
  h1 { font-size: clamp(0.85rem, 6.5vw, 1.15rem) }
  .eyebrow { font-size: 0.7rem; letter-spacing: 0.05em }
  .figures { font-size: 0.85rem }
  .gauge { width: 2rem }
}

@media (width < 568px) and (max-height: 420px) {
  header { grid-template: "storey buttons" "figures buttons" / 1fr auto }
  .storey { display: flex; flex-wrap: wrap; align-items: baseline; gap: 0 0.6rem }
}

/* The pad takes the bottom corners of a touch screen, and the hint goes between them. */
@media (pointer: coarse) {
  .hints { margin: auto calc(2.36 * var(--pad-button)) 0.8rem }
  .hint { font-size: 0.85rem }
}

/* Where that's too narrow, it goes under the header. */
@media (pointer: coarse) and ((orientation: portrait) or ((width < 568px) and (height >= 380px))) {
  .hints { margin: 0.7rem min(1rem, 4vw) auto }
}

/* In these windows a full-sized hint could reach her. */
@media (width < 320px), (max-height: 480px), (max-width: 680px) and (orientation: landscape) {
  .hints { margin-bottom: 0.4rem }
  .hint { gap: 0.5rem; min-height: 0; padding: 0.35rem 0.6rem; font-size: 0.8rem; line-height: 1.25 }
}
