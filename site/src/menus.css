.title {
  position: absolute;
  inset: 0 auto 0 0;
  display: flex;
  flex-direction: column;
  align-items: start;
  gap: 1.1rem;
  width: min(37rem, 100%);
  padding: clamp(1rem, 9vh, 7rem) 1.5rem 1rem clamp(1.5rem, 5vw, 6rem);
  overflow: auto;
  background: linear-gradient(to right, rgb(4 11 19 / 0.94) 30%, rgb(4 11 19 / 0.7) 62%, transparent);
}

h1 {
  max-width: 6.5em;
  font-size: clamp(2.4rem, min(12vw, 10vh), 5rem);
  line-height: 1;
  text-shadow: 0 0 2rem rgb(70 170 255 / 0.55);
}

h1 em { color: var(--water) }

.lead {
  max-width: 24rem;
  margin: 0;
  font-size: 1.05rem;
}

.title button {
  flex: none;
  height: 2.9rem;
  margin-block: 0.2rem;
  padding-inline: 1.5rem;
  font-size: 1.05rem;
}

@media (orientation: portrait) {
  .title {
    inset: 0 0 auto;
    gap: 0.8rem;
    width: auto;
    max-height: 100%;
    padding-block: 2rem 4rem;
    background: linear-gradient(rgb(4 11 19 / 0.94) 55%, rgb(4 11 19 / 0.8) 85%, transparent);
  }
}

@media (max-height: 480px) {
  .title { gap: 0.5rem; padding-top: 0.8rem }
  h1 { max-width: none }
}

.pause {
  width: min(27rem, 100% - 2rem);
  border: 1px solid var(--rule);
  background: #0a1827;
  color: var(--ink);
}

.pause[open] {
  display: grid;
  gap: 1.1rem;
}

.pause > * { margin: 0 }
.pause h2 { font-size: 1.6rem }

.pause form {
  flex-flow: row nowrap;
  align-items: end;
  padding-top: 1rem;
  border-top: 1px solid var(--rule);
}

.pause label { flex: 1 }
.pause form button { align-self: end; margin: 0 }

/* A phone with its page zoom turned up. */
@media (width < 320px) {
  .title { padding-inline: 0.8rem }
  .pause { width: calc(100% - 0.8rem); max-width: none; padding: 0.8rem }
  .pause form { flex-wrap: wrap }
  .pause label { flex-basis: 100% }
}
