@import "stet/look";
@import "./styles/layout.css";
@import "./styles/screens.css";
@import "./styles/scene.css";
@import "./styles/figures.css";
@import "./styles/effects.css";

@palette { color: #ffc857 }

:root {
  --font-sans: "Trebuchet MS", "Segoe UI", "Liberation Sans", system-ui, sans-serif;
  --font-heading: "Iowan Old Style", "Palatino Linotype", Georgia, "Liberation Serif", serif;
  --night: #1e1830;
  --ink: #2a2038;
  --paper: #fff8ea;
  --gold: #ffd45e;
  --safe: #5fd38d;
  --unsafe: #ff6b5e;
  --slate: #27453f;
}

/* A weight has the same color wherever it's written. */
.down { --weight: #ffb454 }
.up { --weight: #8fd8ff }
.level { --weight: #e5d1ff }
