/* The stage is as wide as it can be with all of the picture in the window. */
.field {
  display: grid;
  grid-template-columns: minmax(0, max(32rem, calc((100dvh - 146px) * 1000 / 740))) 340px;
  justify-content: center;
  gap: 8px 16px;
  padding: 12px 16px 8px;
}
header { grid-column: 1 / -1; display: flex; align-items: center; justify-content: space-between; gap: 8px 20px }
h1 { font-size: 1.9rem; font-weight: 500; white-space: nowrap }

.help { margin-inline-start: auto }

.stage { padding-bottom: 4px }
.notice { min-height: 3em; margin-top: 8px }
.notice p { display: inline; margin-inline-end: .5em }
.notice p:empty { display: none }
.damage { color: var(--alarm) }
.advice { color: var(--gold) }

aside { display: flex; flex-direction: column; gap: 10px; contain: size; min-height: 36rem }
footer { display: flex; gap: 6px }
footer button { min-height: 2.8rem; gap: 4px; padding-inline: 8px }
#wide-shot { border: 1px solid #27445c; background: #27445c; color: #fff }
#wide-shot:hover { background: #355b7a }
#wide-shot.unready { background: none; color: var(--muted-foreground); box-shadow: none }

/* Its words wrap where the three buttons would otherwise be too wide. */
#end-shift { flex: 1; padding-block: 0; font-size: 1.05rem; font-weight: 600; line-height: 1.1; white-space: normal }
.waiting { opacity: .5 }

.heading { display: grid; grid-template-columns: 1fr auto auto; align-items: center }
h2 { grid-column: span 2; font: 500 1.45rem var(--font-heading); white-space: nowrap }
.heading p { font-size: .88rem; color: var(--muted-foreground) }
.hours { grid-column: span 2; text-align: end }
.pips { display: flex; justify-content: end; gap: 5px }
.pips i { width: 14px; height: 14px; border: 2px solid var(--gold); border-radius: 50%; background: var(--gold); transition: background .3s }
.pips .spent { background: transparent; opacity: .5 }

@media (max-width: 860px) {
  .field { grid-template-columns: minmax(0, 1fr); padding: 8px 8px 0 }
  header { flex-wrap: wrap }
  h1 { font-size: 1.5rem }
  .notice { font-size: .88rem }

  /* An expedition's storms make long news, which scrolls sooner than push the orders out of view. */
  .capped { display: flex; flex-direction: column; max-height: 5.5lh }
  .capped .news { overflow-y: auto }
  aside { contain: none; min-height: 0 }
  footer { position: sticky; bottom: 0; padding-block: 8px; background: var(--night) }
}
