/* The arrow is pink, since water is blue and stars are gold. A moving camera can put it on a button
   or a hint, so it lies over them, and lets a touch through. */
.arrow {
  position: absolute;
  z-index: 1;
  translate: 0 -50%;
  color: #ff7ad1;
  forced-color-adjust: none; /* A theme can't recolor the dark canvas behind it. */
  pointer-events: none;
  animation: appear 0.2s;
}

.arrow :global(svg) { display: block; width: 28px; height: 28px; fill: currentColor }
.to-left { left: 0 }
.to-right { right: 0 }
