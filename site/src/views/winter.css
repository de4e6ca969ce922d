.winter {
  --frost: #cfe6f7;
  display: grid;
  grid-template-columns: minmax(0, max(26rem, calc((100dvh - 110px) * 1000 / 740))) 380px;
  justify-content: center;
  align-items: start;
  gap: 10px 20px;
  padding: 12px 16px 16px;
  animation: snow-settles 1.2s;
}
@keyframes snow-settles { from { opacity: 0 } }

header { grid-column: 1 / -1; display: flex; align-items: center; justify-content: space-between; gap: 8px }
.eyebrow { font-size: .75rem; letter-spacing: .14em; text-transform: uppercase; color: var(--frost) }
h1 { font-size: 1.9rem; font-weight: 500; outline: none }
aside :global(h2) { margin-bottom: 4px; font: 600 1.12rem var(--font-heading); color: var(--frost) }

canvas { display: block; width: 100%; aspect-ratio: 1000 / 740; border-radius: 12px }

aside { --part: 26px; --row-gap: 10px; display: grid; grid-template-columns: minmax(0, 1fr); gap: 16px }
.total { color: var(--muted-foreground) }
.score { font: 500 2.6rem/1 var(--font-heading); color: var(--frost) }
.next { display: grid; grid-template-columns: minmax(0, 1fr); gap: 6px; padding: 10px 12px 12px; border-radius: 10px; background: var(--panel) }
.next button { min-height: 2.8rem; font-size: 1.05rem; font-weight: 600 }

@media (max-width: 860px) {
  .winter { grid-template-columns: minmax(0, 1fr); padding: 8px 8px 24px }
  .eyebrow { font-size: .65rem; letter-spacing: .06em }
  h1 { font-size: 1.5rem }
}
