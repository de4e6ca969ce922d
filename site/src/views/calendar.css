.forecast { display: flex; gap: 12px; flex: 0 1 30rem; min-width: 0 }
.summer { display: grid; align-content: start; white-space: nowrap; line-height: 1.25 }
.summer b { font: 500 1.15rem/1.25 var(--font-heading) }
.summer small { font-size: .8rem; color: var(--muted-foreground) }

.calendar { display: flex; gap: 6px; margin: 0; padding: 0; list-style: none; flex: 1; min-width: 0 }
li { display: grid; grid-template-columns: 1fr 1fr; gap: 1px; flex: 1; margin: 0 }
.late { grid-template-columns: 1fr; flex: .6 }
.day { grid-column: 1 / -1; text-align: center; font-size: .7rem; color: var(--muted-foreground) }
.today .day { color: var(--gold); font-weight: 700 }

.shift {
  position: relative;
  display: grid;
  place-items: center;
  height: 2.4rem;
  padding-block: 3px;
  border-radius: 4px;
  overflow: hidden;
  background: #ffffff0d;
  font-size: .7rem;
  line-height: 1;
}
.shift i { position: absolute; inset: auto 0 0; background: #f08a3c55 }
.sky-rain i { background: #4fa8e866 }
.past { opacity: .3 }
.now { outline: 2px solid var(--gold); z-index: 1 }
