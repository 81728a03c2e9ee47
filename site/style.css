@import "stet/look";

@palette { color: #ffc94a; gray: cool }

html,
body {
  height: 100%;
  margin: 0;
  overflow: hidden;
  background: #06121c;
}

.game,
.game > canvas {
  position: fixed;
  inset: 0;
  width: 100%;
  height: 100%;
}
