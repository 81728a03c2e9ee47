/* paint/camera.stet keeps her out of the room that this takes. */
.pad {
  position: absolute;
  inset: auto 0 0;
  display: none;
  align-items: end;
  justify-content: space-between;
  padding: 0 14px max(18px, env(safe-area-inset-bottom));
  touch-action: none;
  user-select: none;
  -webkit-user-select: none;
}

@media (pointer: coarse) {
  .pad { display: flex }
}

.steering { display: flex; gap: 6px }

.actions {
  display: grid;
  grid-template: ". spin" "turn jump";
  gap: 8px;
  place-items: end center;
}

.steering span,
button {
  display: grid;
  place-items: center;
  width: 72px;
  height: 72px;
  padding: 0;
  border: 1px solid rgb(159 220 255 / 0.35);
  border-radius: 50%;
  background: rgb(8 20 34 / 0.55);
  color: var(--water);
  touch-action: none;
}

.pad :global(svg) { width: 28px; height: 28px }
.pad .held { background: rgb(159 220 255 / 0.35) }

.does-turn { grid-area: turn; width: 60px; height: 60px; rotate: 180deg }
.does-spin { grid-area: spin; width: 60px; height: 60px }
.does-jump { grid-area: jump; color: var(--gold); border-color: var(--gold) }
