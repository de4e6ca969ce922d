.gallery { display: grid; grid-template-columns: minmax(0, 1fr); gap: 22px; max-width: 1180px; margin-inline: auto; padding: 22px 14px 48px; animation: lights-up 1.2s }
@keyframes lights-up { from { opacity: 0 } }

header { display: flex; flex-wrap: wrap; align-items: center; gap: 10px 28px }
hgroup { flex: 1 1 22rem }
h1 { font-size: 2.1rem; font-weight: 500; outline: none }
.eyebrow { font-size: .75rem; letter-spacing: .14em; text-transform: uppercase; color: var(--gold) }
.total { color: var(--muted-foreground) }
.best { display: block }
.score { font: 500 2.6rem/1 var(--font-heading); color: var(--gold) }
ul { margin: 0; padding: 0; list-style: none }
li { margin: 0 }

.case {
  position: relative;
  display: flex;
  flex-wrap: wrap;
  gap: 8px;
  padding: 14px;
  border-radius: 8px;
  background: linear-gradient(100deg, #4a2f1c, #66432a 40%, #452b19);
  box-shadow: inset 0 0 0 2px #8a6239, 0 24px 50px #000a;
}

/* The light catches the glass. */
.case::after {
  content: "";
  position: absolute;
  inset: 14px;
  background: linear-gradient(112deg, transparent 18%, #ffffff14 18.2%, transparent 34%, transparent 62%, #ffffff10 62.2%, transparent 70%);
  pointer-events: none;
}

.bay {
  flex: 1 1 300px;
  display: flex;
  flex-direction: column;
  align-items: center;
  justify-content: end;
  gap: 14px;
  min-width: 0;
  min-height: 300px;
  padding: 18px 14px 14px;
  background: radial-gradient(ellipse 75% 85% at 50% 12%, #e9e6d6, #a9b7b0 55%, #4f6668);
  box-shadow: inset 0 6px 18px #0008;
  color: #2c2418;
}
.broad { flex: 2 1 608px }

.exhibits { --part: 66px; flex: 1; display: flex; flex-wrap: wrap; align-items: center; justify-content: center; gap: 6px 22px }
.exhibits li { display: grid; justify-items: center }
.caption, .lifted { padding: 1px 8px; border-radius: 2px; background: #faf5e8; box-shadow: 0 1px 2px #0005; font-size: .78rem }
.lifted { font-style: italic }
.exhibits small { color: #1f2f31; font-style: italic }
.exhibits :global(canvas) { filter: drop-shadow(0 5px 3px #0007) }

/* A red thread ties together what the photographs prove. */
.group .exhibits {
  flex-flow: column;
  justify-content: space-between;
  margin-bottom: -14px;
  padding-bottom: 14px;
  background: linear-gradient(#b5281c, #b5281c) 50% 40px / 2px 100% no-repeat;
}

.placard { max-width: 22rem; padding: 9px 14px; background: #faf5e8; box-shadow: 0 2px 6px #0007; font-size: .85rem; text-align: center }
.gallery :global(h2) { font: 600 1.12rem var(--font-heading); margin-bottom: 3px }
.bonus { margin-top: 3px; color: #a3251a; font-weight: 600 }

.absent { --part: 36px; --row-gap: 12px; display: grid; grid-template-columns: repeat(auto-fit, minmax(18rem, 1fr)); gap: 20px }
.absent :global(h2) { padding-bottom: 6px; border-bottom: 1px solid #ffffff22 }
.absent :global(li) { color: var(--muted-foreground) }
