@import "stet/look";

@palette { color: #5fb8dc; gray: cool }

:root {
  --font-heading: "Iowan Old Style", "Palatino Linotype", Palatino, Georgia, serif;
  --font-size: 14px;
  --gold: #f2c66d;
  --alarm: #ff9580;
  --safe: #8fdcb0;
  --night: #0e1822;
  --panel: #172532;
}

body { background: var(--night) }
.game { min-height: 100dvh; background: none }
h1, h2, h3, p { margin: 0 }

dialog, .toast { background: var(--panel) }
.toasts { --toasts-inset: auto auto 4.5rem 1.5rem }
.portrait { display: block; max-width: 100%; height: auto }

/* On a phone the orders are near the bottom, where a toast would cover them. */
@media (max-width: 860px) {
  .toasts { --toasts-inset: 8px auto auto 8px }
}
