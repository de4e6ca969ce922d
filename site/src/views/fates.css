/* Each page styles the heading, and sets --part and --row-gap for the size of the rows. */
ul { margin: 0; padding: 0; list-style: none }
li { display: flex; align-items: center; gap: var(--row-gap); margin: 0 }

/* The longest finds have four parts. */
.picture { flex: none; display: grid; place-items: center; width: calc(4 * var(--part)) }
.gone { filter: grayscale(.7) brightness(1.4) }
.bonus { color: var(--gold) }
