.sheet { gap: 4px; padding-bottom: 10px; }
header { display: flex; justify-content: space-between; align-items: center; gap: 12px; }
.prices { --row-background: var(--sheet); }
.prices :global(table) { width: 100% !important; min-width: 0 !important; }
.prices :global(:is(col, th)) { width: auto !important; }
.prices :global(:is(th, td):not(:first-child)) { width: 25% !important; }
.prices :global(tbody tr:last-of-type td) { border-bottom: 0; }
label { display: flex; align-items: center; gap: 10px; margin: 0; font-weight: 400; }
label input { flex: none; }
.after { color: var(--primary-text); }
p { margin-block: 0; }
