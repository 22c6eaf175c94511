.settings { grid-template-columns: max-content minmax(0, 15rem) 1fr; gap: 14px 28px; }
.increase { display: flex; align-items: end; gap: 8px; }
.increase input { width: 6rem; }
input:invalid { border-color: var(--destructive); }

.endings { grid-column: 1 / -1; display: flex; flex-wrap: wrap; align-items: center; gap: 4px 6px; }
.endings .field-label { width: 100%; }

.ending {
  min-width: 3.4rem;
  border: 1px solid var(--border);
  border-radius: 99px;
  background: none;
  font-variant-numeric: tabular-nums;
}

.ending[aria-pressed="true"] {
  border-color: var(--primary);
  background: var(--primary);
  color: var(--primary-foreground);
}

form { display: flex; flex-direction: row; align-items: center; gap: 4px; margin: 0 0 0 8px; }
form input { width: 4.6rem; }

@media (width < 600px) {
  .settings { grid-template-columns: minmax(0, 1fr); }
}
