@import "stet/look";
@import "./layout.css";

@palette { color: #7c8cff }

/* The page is always dark, so that the colors glow like stained glass. */
:root {
  --font-heading: "Iowan Old Style", "Palatino Linotype", Palatino, Georgia, serif;
  --font-size: 15px;
  --radius: 10px;

  --night: #0e1022;
  --panel: #181b35;
  --cover: #222649;
  --cover-edge: #363c6b;
  --stone: #33375a;
  --ink: #eeeaf7;
  --soft-ink: #b4b7d6;
  --faint-ink: #8589b3;
  --coin: #dcc99a;
  --gold: #ffc24b;
  --alarm: #ffa07a;
  --error: #e5283c;
  --ancestor: #3b3678;
  --lineage: #c3b4ff;
  --spotlight: #7fe7ff;
}

.page {
  min-height: 100dvh;
  background: radial-gradient(ellipse 70% 60% at 38% 30%, #1d2150, transparent) no-repeat var(--night);
  color: var(--ink);
}

h2, h3 { font-family: var(--font-heading) }
body { background: var(--night) }
dialog { background: var(--panel); color: var(--ink) }
:where(button, .button):where(:not(.ghost, .primary, .link, .plain)) { background: var(--cover) }
:where(button, .button):where(:not(.ghost, .primary, .link, .plain):not(:disabled):hover) { background: var(--cover-edge) }

/* #notices is Stet's, for its word on a failed save, and has nothing to do with our .notice. It's
   light, so its dark words would be lost on those buttons. */
#notices button { padding-inline: 0.5rem; color: var(--ink) }

/* Each color also carries its digit, so nobody has to tell them apart by hue. */
.color-0 { --color: #6f8bff }
.color-1 { --color: #ffc24b }
.color-2 { --color: #ff7a85 }
.color-3 { --color: #4fd8ac }
.color-4 { --color: #e9dcff }

.panel { padding: 1rem; border: 1px solid var(--cover); border-radius: 14px; background: var(--panel) }
.equation { color: var(--ink); white-space: nowrap }
