.hold {
  grid-column: 1 / -1;
  display: flex;
  flex-wrap: wrap;
  align-items: center;
  gap: 6px 8px;
  padding: 8px 12px;
  border-radius: var(--radius);
  background: var(--attention-wash);
  color: var(--attention);
  font-size: 0.9rem;
}

p { display: flex; gap: 8px; margin: 0 auto 0 0; }
p :global(svg) { flex: none; margin-top: 3px; }
button { border: 1px solid var(--attention); background: var(--sheet); color: var(--attention); }
