@import "stet/look";

@palette { color: #5fb8dc; gray: cool }

:root {
  --font-heading: "Iowan Old Style", "Palatino Linotype", Palatino, Georgia, serif;
  --font-size: 14px;
  --gold: #f2c66d;
  --alarm: #ff9580;
  --safe: #8fdcb0;
  --panel: #172532;
}

body { background: #0e1822 }
.game { min-height: 100dvh; background: none }
h1, h2, h3, p { margin: 0 }

/* The stage is as wide as it can be with all of the picture in the window. */
.field {
  display: grid;
  grid-template-columns: minmax(0, max(32rem, calc((100dvh - 104px) * 1000 / 740))) 340px;
  grid-template-rows: auto 1fr;
  justify-content: center;
  gap: 10px 16px;
  padding: 12px 16px;
}
.field > header { grid-column: 1 / -1; display: flex; align-items: center; justify-content: space-between; gap: 8px 20px }
.field h1 { font-size: 1.7rem; font-weight: 500; white-space: nowrap }
.stage { position: relative; align-self: start }
#slope { display: block; width: 100%; height: auto; aspect-ratio: 1000 / 740; border-radius: 12px }
.field > aside { display: flex; flex-direction: column; gap: 10px; contain: size; min-height: 34rem }

@media (max-width: 860px) {
  .field { grid-template-columns: minmax(0, 1fr); padding: 8px }
  .field > header { flex-wrap: wrap }
  .field h1 { font-size: 1.3rem }
  .field > aside { contain: none; min-height: 0 }
}
