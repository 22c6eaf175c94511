details.sheet { display: block; margin: 0; padding-block: 14px; }

summary {
  display: flex;
  align-items: center;
  gap: 4px 12px;
  margin: 0;
  padding: 0;
  font-weight: 400;
}

summary .muted { font-size: 0.9rem; }

.shared, li { grid-template-columns: minmax(9rem, 1fr) minmax(0, 14rem) var(--price-field); }

.shared {
  display: grid;
  gap: 8px;
  margin: 12px 0;
  padding-bottom: 16px;
  border-bottom: 1px solid var(--border);
}

.shared > :global(:first-child) { grid-column: span 2; }

.dish {
  display: grid;
  align-content: center;
  min-height: 36px;
  line-height: 1.25;
  overflow-wrap: anywhere;
}

.quote { color: var(--muted-foreground); }

@media (width < 600px) {
  .shared, li { grid-template-columns: 3fr 2fr; }
  .shared > :global(:first-child) { grid-column: auto; }
  .dish { grid-column: 1 / -1; min-height: 0; }
}
