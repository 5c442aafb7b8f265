@import "stet/look";

@palette { color: #7c8cff }

/* The page is always dark, so that the colors glow like stained glass. */
:root {
  --font-heading: "Iowan Old Style", "Palatino Linotype", Palatino, Georgia, serif;
  --radius: 10px;

  --night: #0e1022;
  --panel: #181b35;
  --cover: #222649;
  --cover-edge: #363c6b;
  --stone: #33375a;
  --ink: #eeeaf7;
  --soft-ink: #b4b7d6;
  --faint-ink: #8589b3;
  --coin: #dcc99a;
}

body {
  min-height: 100dvh;
  background: radial-gradient(ellipse 70% 60% at 38% 30%, #1d2150, transparent) no-repeat var(--night);
  color: var(--ink);
}
