.lines {
  margin: 0;
  padding: 12px 0;
  overflow: clip;
  border: 1px solid var(--border);
  border-radius: 14px;
  background: var(--sheet);
  list-style: none;
}

li {
  --role: var(--muted-foreground);
  display: grid;
  grid-template-columns: 10.5rem minmax(0, 1fr);
  align-items: center;
  gap: 8px 16px;
  margin: 0;
  padding: 3px 20px;
}

li:has(.heading-fields) {
  margin: 12px 0 8px;
  padding-block: 14px;
  border-block: 1px solid var(--border);
  background: color-mix(in srgb, var(--desk) 60%, var(--sheet));
}

li:first-child:has(.heading-fields) { margin-top: -13px; }

.role-title, .role-heading { --role: var(--primary-text); }
.role-dish { --role: light-dark(#1f6a43, #7fd3a3); }
.role-sizes { --role: light-dark(#8a5200, #f2bd68); }
.role-dish_extra, .role-section_extra { --role: light-dark(#1d5fa6, #8ec1f5); }
.role-legend { --role: light-dark(#7440a8, #cdaaf2); }
:is(.role-title, .role-heading) code { font-weight: 700; }

:is(.role-description, .role-note, .role-footer, .role-skip) code {
  color: var(--muted-foreground);
}

.role-skip code { text-decoration: line-through; }

select {
  height: auto;
  min-height: 28px;
  padding-block: 2px;
  border-color: transparent;
  border-radius: 99px;
  background-color: color-mix(in srgb, var(--role) 11%, var(--sheet));
  color: var(--role);
  font-size: 0.82rem;
  font-weight: 600;
}

code {
  padding: 0;
  border: 0;
  background: none;
  font: 13.5px/1.4 var(--font-typed);
  white-space: pre-wrap;
  overflow-wrap: anywhere;
}

.heading-fields {
  grid-column: 1 / -1;
  display: grid;
  align-items: start;
  grid-template-columns: 10.5rem minmax(0, 1fr) 8rem 5.5rem;
  gap: 6px 16px;
}

.sharing { grid-column: 1 / -1; margin: 0; font-size: 0.85rem; }

@media (width < 600px) {
  li { grid-template-columns: 7.5rem minmax(0, 1fr); gap: 8px 10px; padding-inline: 12px; }
  code { font-size: 12px; }
  .heading-fields { grid-template-columns: 1fr 1fr; gap: 6px 10px; }
}
