.sheet { gap: 4px; padding-bottom: 10px; }
header { display: flex; justify-content: space-between; align-items: center; gap: 12px; }
.prices { --row-background: var(--sheet); }
.prices :global(table) { width: 100% !important; min-width: 0 !important; }
.prices :global(:is(col, th)) { width: auto !important; }
.prices :global(td:nth-child(3)) { overflow: visible; }
.prices :global(tbody tr:last-of-type td) { border-bottom: 0; }
label { display: flex; align-items: center; gap: 10px; margin: 0; font-weight: 400; }
label input { flex: none; }
p { margin-block: 0; }

.after {
  width: 100%;
  min-width: 0;
  background: var(--sheet);
  color: var(--primary-text);
  font-weight: 700;
  text-align: end;
}

.own { background: color-mix(in srgb, var(--primary) 6%, var(--sheet)); }
.own + .note { color: var(--primary-text); font-weight: 600; }
.note { display: block; }

@media (width >= 600px) {
  .prices :global(:is(th, td):nth-child(2)) { width: 25% !important; }
  .prices :global(:is(th, td):nth-child(3)) { width: 15rem !important; }
}

/* A field can't wrap, so on a phone it goes under its row. */
@media (width < 600px) {
  .prices :global(:is(table, thead, tbody)) { display: block; }
  .prices :global(tr:has(> :nth-child(3))) { display: grid; grid-template-columns: 3fr 2fr; }
  .prices :global(:is(th, td)) { height: auto; padding-block: 8px; align-content: center; }
  .prices :global(td) { box-shadow: none; }
  .prices :global(:is(th, td):nth-child(2)) { padding-inline-end: 0; }
  .prices :global(:is(th, td):nth-child(3)) { display: none; }
  .prices :global(tr:has(input:checked) td:not(:nth-child(3))) { border-bottom: 0; }

  .prices :global(tr:has(input:checked) td:nth-child(3)) {
    display: grid;
    grid-column: 1 / -1;
    grid-template-columns: auto minmax(0, 1fr);
    align-items: center;
    gap: 0 10px;
    padding: 0 0 8px 26px;
  }

  .prices :global(td:nth-child(3))::before { content: "New"; color: var(--muted-foreground); }
  .note { grid-column: 1 / -1; }
}
