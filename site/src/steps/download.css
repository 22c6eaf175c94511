p { margin: 0; }
.row { gap: 8px 14px; }

.reminder {
  display: flex;
  justify-content: space-between;
  align-items: center;
  gap: 12px;
  padding: 10px 12px 10px 20px;
  border-radius: 14px;
  background: var(--attention-wash);
  color: var(--attention);
}

.reminder + .reminder { margin-top: -8px; }

.reminder button {
  flex: none;
  border: 1px solid var(--attention);
  background: var(--sheet);
  color: var(--attention);
}

.slips { flex-wrap: wrap; }
.slips p { font-weight: 600; }
.slips ul { display: grid; gap: 6px; width: 100%; margin: 0; padding: 0; }
.slips li { display: flex; justify-content: space-between; align-items: center; gap: 12px; margin: 0; }

.look { display: grid; grid-template-columns: minmax(0, 1fr) 9rem; gap: 12px; }

.themes {
  display: grid;
  grid-template-columns: repeat(auto-fit, minmax(8.5rem, 1fr));
  gap: 12px;
  margin-bottom: 4px;
}

.swatch {
  display: grid;
  grid-template-columns: 1fr;
  gap: 4px;
  height: auto;
  padding: 12px 14px;
  border: 1px solid var(--border);
  border-radius: var(--radius);
  font-size: 14px;
  text-align: left;
}

.swatch strong { color: var(--menu-accent); font: 700 18px var(--menu-display); }
.swatch[aria-pressed="true"] { box-shadow: 0 0 0 2px var(--sheet), 0 0 0 4px var(--primary); }
.swatch:focus-visible { outline-offset: 5px; }

.changes { --row-background: var(--sheet); }
#typed-menu { outline: none; scroll-margin-block: 90px; }
