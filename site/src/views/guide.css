.guide { width: min(60rem, 94vw); max-width: none }
header { display: flex; align-items: center; justify-content: space-between }
h2 { font: 500 1.6rem var(--font-heading) }
.pages { display: flex; flex-wrap: wrap; gap: 16px 32px; margin-block: 14px }
.rules { flex: 3 1 20rem; display: grid; align-content: start; gap: 10px }
b { color: var(--gold) }
.keys { flex: 1 1 14rem; font-size: .85rem }
.keys small { display: block; margin-top: 8px }
form { display: flex; flex-flow: row wrap; align-items: end; gap: 10px; padding-top: 12px; border-top: 1px solid #ffffff22 }
form button { align-self: end }

@media (hover: none) and (max-width: 860px) { .keys { display: none } }
