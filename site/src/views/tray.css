.tray { display: grid; grid-template-columns: 1fr 1fr 1fr 1.3fr 1.3fr; gap: 5px }
button { display: grid; justify-items: center; gap: 0; padding: 5px 0; border-radius: 8px; background: var(--panel); color: var(--gold); line-height: 1.3 }

/* A finger on a button drags its piece, and doesn't scroll the page. */
button { touch-action: pinch-zoom; user-select: none }
button[aria-pressed="true"]:active { cursor: grabbing }
button:hover { background: #24394c }
button[aria-pressed="true"] { background: #24394c; box-shadow: inset 0 0 0 2px }
b { display: flex; align-items: center; gap: 4px; font-size: .85rem }
.foil { width: 16px; height: 12px; border-radius: 2px; background: linear-gradient(130deg, #d9a441, #fff3c4, #c48a2c) }

/* There's always room for two lines, so that a new duty doesn't move the buttons below. */
.duty { min-height: 2em; align-content: center; line-height: 1; text-align: center; text-wrap: balance; font-size: .72rem; color: var(--muted-foreground) }
.piece-ingrid { color: #ff9b84 }
.piece-tomas { color: #62d4bd }
.away b { opacity: .4 }
