.symbols { gap: 0; margin: 0; padding: 0; list-style: none; }

li {
  display: grid;
  grid-template-columns: 3.5rem minmax(0, 1fr) 13.5rem;
  gap: 4px 12px;
  margin: 0;
  padding: 14px 20px;
}

li + li { border-top: 1px solid var(--border); }
li:first-child { border-radius: 14px 14px 0 0; }
li:last-child { border-end-start-radius: 14px; border-end-end-radius: 14px; }
.unexplained { background: var(--attention-wash); }
label { grid-template-columns: minmax(0, 1fr); }
select, label :global(input) { width: 100%; }

.sign {
  grid-row: span 2;
  align-self: center;
  display: grid;
  place-items: center;
  min-height: 3.5rem;
  overflow-wrap: anywhere;
  border-radius: 12px;
  background: color-mix(in srgb, var(--primary) 10%, var(--sheet));
  color: var(--primary-text);
  font: 700 1.4rem/1 var(--font-heading);
}

.uses { grid-column: 2 / -1; margin: 0; color: var(--muted-foreground); font-size: 0.88rem; }

@media (width < 600px) {
  li { grid-template-columns: 3.5rem minmax(0, 1fr); padding-inline: 12px; }
  .sign { grid-row: span 3; align-self: start; }
}
