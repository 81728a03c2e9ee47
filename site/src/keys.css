.cap {
  display: inline-grid;
  flex: none;
  place-items: center;
  min-width: 1.8rem;
  height: 1.8rem;
  padding: 0 0.45rem;
  border: 1px solid rgb(159 220 255 / 0.4);
  border-radius: 7px;
  background: rgb(159 220 255 / 0.08);
  box-shadow: none;
  color: var(--ink);
  font: 600 0.8rem / 1 var(--font-sans);
}

/* A theme's ink needs the theme's own backing, and on the title there's only the dark canvas. */
@media (forced-colors: active) {
  .cap { background: Canvas }
}

.for-touch { display: none }
.does-turn .for-touch { rotate: 180deg }

@media (pointer: coarse) {
  .for-keys { display: none }
  .for-touch { display: flex }
}

.controls {
  display: grid;
  grid-template-columns: auto 1fr;
  gap: 0.4rem 0.8rem;
  align-items: center;
  margin: 0;
  font-size: 0.92rem;
}

.controls dt {
  display: flex;
  justify-content: end;
  gap: 0.25rem;
}

.controls dd {
  margin: 0;
  color: var(--faint);
}
