.field-rows > li {
  align-items: start;
  grid-template-columns: minmax(0, 3fr) minmax(0, 4fr) 5rem var(--price-field);
}

.name :global(input) { font-weight: 600; }

@media (width < 600px) {
  .field-rows > li { grid-template-columns: 1fr 1fr; }
  .name, .description { grid-column: 1 / -1; }
}
