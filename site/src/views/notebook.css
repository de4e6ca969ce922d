.page { display: grid; gap: 6px; padding: 10px 12px 12px; border-radius: 10px; background: #f4ecda; color: #2c2418 }
header { display: flex; justify-content: space-between; align-items: baseline; gap: 8px }
h3 { font: 600 1.25rem var(--font-heading) }
.facts, .state { font-size: .88rem; color: #5d513e }

.specimen {
  --part: 58px;
  position: relative;
  display: grid;
  justify-items: center;
  border: 4px solid transparent;
  border-radius: 6px;
  background: #dcecf4;
  transition: rotate .3s;
}
.photographed { border-color: #fff; border-radius: 1px; box-shadow: 0 1px 5px #0005; rotate: -1deg; animation: flash .6s }
@keyframes flash { from { filter: brightness(2.4) } }

.hunch { position: absolute; inset: 0 auto auto 4px; font: italic .88rem var(--font-heading); color: #3c5a72 }
.parts { display: flex; font-size: .8rem; font-weight: 600; text-align: center }
.parts span { width: var(--part) }
.frozen { color: #27608c }
.stamp {
  position: absolute;
  inset: 10px 8px auto auto;
  padding: 0 8px;
  border: 2px solid;
  border-radius: 4px;
  background: #ffffffc0;
  color: #1d7346;
  text-transform: uppercase;
  letter-spacing: .1em;
  rotate: 9deg;
}

.jobs { display: grid; grid-template-columns: 1fr 1fr; gap: 6px }
.jobs button { border: 1px solid #27445c; background: #27445c; color: #fff }
.jobs button:hover { background: #355b7a }
.jobs button.unready { border-color: #cfc3a8; background: none; color: #776b55; box-shadow: none }

.finds { flex: 1; min-height: 4rem; margin: 0; padding: 0; list-style: none; overflow-y: auto; outline: none }
.finds li { margin: 0 }
.find { display: flex; align-items: center; justify-content: start; gap: 7px; width: 100%; padding: 4px 8px; border-radius: 7px; white-space: nowrap; outline-offset: -2px }
.find:hover { background: var(--panel) }
.find[aria-pressed="true"] { background: #24394c }
.find [role="img"] { display: flex; color: var(--muted-foreground) }
.name { overflow: hidden; text-overflow: ellipsis }
.tag { flex: none; width: 1.5rem; line-height: 1.5rem; border-radius: 50%; text-align: center; font-size: .78rem; font-weight: 700; color: #10202e }
.tag-shadow { background: #a9c3d8 }
.tag-emerging { background: var(--gold) }
.tag-free { background: var(--safe) }
.ready { font-size: .8rem; color: var(--safe) }
.threat { margin-inline-start: auto; font-size: .8rem; color: var(--gold) }
.grave { color: var(--alarm); font-weight: 700 }

/* On a phone the orders come before the picture, so that they share the screen with the slope. */
@media (max-width: 860px) {
  .jobs { grid-row: 2; display: flex; flex-wrap: wrap }
  .jobs button { flex: auto; gap: 4px; padding-inline: 4px; font-size: .88rem }
}
