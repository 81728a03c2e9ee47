/* framing.stet keeps the tower out of the room that this takes. */
.results {
  container-type: inline-size;
  position: absolute;
  top: 50%;
  right: 16px;
  display: flex;
  flex-direction: column;
  gap: 0.8rem;
  width: calc(min(400px, 50%) - 16px);
  max-height: calc(100% - 24px);
  padding: 1.4rem min(1.4rem, 3vw) 0;
  overflow: auto;
  scroll-padding-bottom: 7rem;
  translate: 0 -50%;
  border: 1px solid var(--rule);
  border-radius: 18px;
  outline: none;
  background: #121a33;
  box-shadow: 0 1rem 3rem rgb(20 14 50 / 0.45);
  animation: appear 1.2s;
}

.sound { position: absolute; top: 0.7rem; right: 0.7rem }

h1 { font-size: 1.9rem; line-height: 1.1 }
p, dl, dd, ul { margin: 0 }

/* These leave the corner to the sound button. */
.eyebrow,
h1 { margin-right: calc(var(--control-height) + 0.2rem) }

.verdict { color: var(--faint); font-size: 0.92rem }

dl {
  display: flex;
  flex-wrap: wrap;
  justify-content: space-between;
  gap: 0.3rem 0.8rem;
}

dt { color: var(--faint); font-size: 0.78rem }
dd { font: 1.7rem / 1.2 var(--font-heading) }
.faith dd { color: var(--gold) }

ul { padding: 0; list-style: none }

li {
  display: flex;
  flex-wrap: wrap;
  align-items: center;
  justify-content: space-between;
  gap: 0.4rem;
  margin: 0;
  padding-block: 0.2rem;
  border-top: 1px solid var(--rule);
}

.name {
  flex: none;
  margin-left: -0.4rem;
  padding-inline: 0.4rem;
  border: 0;
  background: none;
  box-shadow: none;
  color: inherit;
}

.name:hover,
.name[aria-pressed="true"] { background: var(--rule) }

.stars {
  display: flex;
  flex: 1 0 55px;
  flex-wrap: wrap;
  justify-content: end;
  gap: 3px;
}

.star {
  width: 26px;
  min-width: 0;
  height: 26px;
  min-height: 0;
  padding: 0;
  border: 1px solid var(--gold);
  border-radius: 50%;
  background: none;
  color: var(--gold);
  font-size: 0.75rem;
}

.star:hover,
.star[aria-pressed="true"] { background: var(--gold); color: #2b1c00 }

footer {
  position: sticky;
  bottom: 0;
  display: flex;
  gap: 0.6rem;
  padding-block: 0.5rem 1.2rem;
  background: inherit;
}

footer button { flex: 1; height: 2.6rem }

/* This lies over the list, so that its coming and going moves nothing. */
footer .more {
  position: absolute;
  inset: auto 0 100%;
  height: 2rem;
  min-height: 0;
  border: 0;
  border-top: 1px solid var(--rule);
  border-radius: 0;
  background: inherit;
  box-shadow: none;
  color: var(--water);
}

.back {
  position: absolute;
  top: 1rem;
  left: 1rem;
  border: 1px solid var(--rule);
  background: #121a33;
}

@media (orientation: portrait) {
  .results {
    inset: auto 0 0;
    gap: 0.55rem;
    width: auto;
    height: 42%;
    padding: 1rem min(1.2rem, 6vw) 0;
    translate: none;
    border-radius: 18px 18px 0 0;
  }

  h1 { font-size: 1.5rem }
  footer { padding-bottom: 0.7rem }
}

@container (width < 15rem) {
  h1 { font-size: 1.25rem }
  dl > div { flex: 1 0 40% }
  footer { gap: 0.4rem; padding-bottom: 0.5rem }
  footer button { padding-inline: 0.3rem; line-height: 1.1; white-space: normal }
}
