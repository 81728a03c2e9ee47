/* paint/camera.stet keeps her out of the room that this takes at its full size, where a unit is one
   pixel. */
.pad {
  --unit: calc(var(--pad-button) / 72);
  --edge: calc(14 * var(--unit));
  position: absolute;
  inset: auto 0 0;
  display: none;
  align-items: end;
  justify-content: space-between;
  padding: 0 var(--edge) max(18 * var(--unit), env(safe-area-inset-bottom));
  touch-action: none;
  user-select: none;
  -webkit-user-select: none;
}

@media (pointer: coarse) {
  .pad { display: flex }
}

.steering { display: flex; gap: calc(6 * var(--unit)) }

.actions {
  display: grid;
  grid-template: "spin spin" "turn jump";
  gap: calc(8 * var(--unit));
  place-items: end;
}

.steering span,
button {
  display: grid;
  place-items: center;
  width: var(--size, var(--pad-button));
  height: var(--size, var(--pad-button));
  min-height: 0;
  padding: 0;
  border: 1px solid rgb(159 220 255 / 0.35);
  border-radius: 50%;
  background: rgb(8 20 34 / 0.55);
  color: var(--water);
  touch-action: none;
}

.pad :global(svg) { width: 28px; height: 28px }
.pad .held { background: rgb(159 220 255 / 0.35) }

.does-turn,
.does-spin { --size: max(44px, 60 * var(--unit)) }

/* The arrow has the last 28 pixels of the screen, over the bottom row. */
.does-spin { grid-area: spin; margin-right: calc(29px - var(--edge)) }
.does-turn { grid-area: turn; rotate: 180deg }
.does-jump { grid-area: jump; color: var(--gold); border-color: var(--gold) }
