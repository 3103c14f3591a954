@import "stet/look";

@palette { color: #f2bd66; gray: cool }

:root {
  color-scheme: dark;
  --font-heading: "Iowan Old Style", "Palatino Linotype", Palatino, Georgia, "Liberation Serif", serif;
  --radius: 10px;
  --popover: light-dark(white, #122127);
  --card: light-dark(white, #122127);
  --secondary: light-dark(#eef3f4, #1e323a);
  --night: #0a1216;
  --panel: #ffffff09;
  --line: #ffffff1c;
  --ink: #ece7db;
  --dim: #a0b0b3;
  --glow: #d5f4ef;
  --lamp: #f2bd66;
  --moon: #7fd3e6;
  --clash: #ff8a7a;
  --first: var(--lamp);
  --second: var(--moon);
}

body {
  min-height: 100dvh;
  color: var(--ink);
  background: radial-gradient(ellipse 80% 70% at 45% 35%, #15262c, var(--night)) fixed var(--night);
}

h1, h2 { font-family: var(--font-heading); font-weight: 500; letter-spacing: 0 }

/* These may quote a piece's title, which may be one long word. */
dialog.confirm h2, .toast { overflow-wrap: anywhere }

:root:has(:modal) { overflow: hidden }

/* Whatever belongs to a player takes its color from --seat. */
.seat-first { --seat: var(--first) }
.seat-second { --seat: var(--second) }

/* The host is always amber, whichever seat is theirs. */
.host-second { --first: var(--moon); --second: var(--lamp) }

@media (prefers-reduced-motion: reduce) {
  *, ::before, ::after { animation: none !important; transition: none !important }
}
