/* This is the header in a large window. layout.css has the other windows. */
header {
  position: relative;
  display: grid;
  grid-template: "storey figures buttons" / 1fr auto auto;
  gap: 0.3rem 1.2rem;
  align-items: center;
  padding: 0.9rem clamp(1rem, 2.5vw, 2rem) 0.4rem;
  animation: appear 0.6s;
  pointer-events: auto;
  user-select: none;
}

/* The header's solid backing fades out below it. */
header::after {
  content: "";
  position: absolute;
  inset: 100% 0 auto;
  height: 1.6rem;
  background: inherit;
  mask: linear-gradient(#000, transparent);
}

p { margin: 0 }
h1 { font-size: 1.6rem }

.storey {
  grid-area: storey;
  animation: appear 1.2s;
}

.figures {
  display: flex;
  flex-wrap: wrap;
  grid-area: figures;
  gap: 0 1.3rem;
  font-size: 0.95rem;
  font-variant-numeric: tabular-nums;
}

.figures p {
  display: flex;
  align-items: center;
  gap: 0.4rem;
  white-space: nowrap;
}

.buttons {
  display: flex;
  grid-area: buttons;
  gap: 2px;
  --control-height: 44px;
}

.water { color: var(--water) }
.faith { color: var(--gold) }
.count { min-width: 4.1em }

/* The notch in the middle marks one spin's worth of water. */
.gauge {
  display: flex;
  width: 5.5rem;
  height: 0.5rem;
  overflow: hidden;
  border-radius: 1rem;
  background: var(--rule);
  mask: linear-gradient(to right, #000 48%, transparent 0 52%, #000 0);
}

.gauge span { background: var(--water) }
