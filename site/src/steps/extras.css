li { grid-template-columns: minmax(0, 1fr) minmax(0, 1fr) 5rem var(--price-field); }
.field-rows > li > .more { grid-column: span 2; }
.field-rows > li > .more :global(.field-label) { display: block; }
.waiting { grid-column: 1 / -1; margin: 0; font-size: 0.9rem; }
select { width: 100%; }

@media (width < 600px) {
  li { grid-template-columns: minmax(0, 1fr) minmax(0, 1fr); }
}
