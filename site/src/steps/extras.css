li { grid-template-columns: minmax(0, 1fr) minmax(0, 1fr) 5rem 7.5rem; }
select { width: 100%; }

@media (width < 600px) {
  li { grid-template-columns: minmax(0, 1fr) minmax(0, 1fr); }
}
