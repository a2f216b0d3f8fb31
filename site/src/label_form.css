.labelling { display: flex; flex-wrap: wrap; align-items: center; gap: .5rem 1rem; max-width: none }
.labelling > textarea { flex: 1 1 12rem; width: auto; min-width: 0; min-height: 0 }
.labelling > label { white-space: nowrap }

/* On a phone, where a table's rows are cards, it gets a line to itself. */
:global(td:has(.labelling)) { grid-column: 1 / -1; flex-basis: 100% }
