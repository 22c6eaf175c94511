/* The menu's own look. The downloaded page has this inside it, and the preview uses it too. */

.menu {
  --menu-body: Georgia, "Times New Roman", serif;
  --menu-display: "Iowan Old Style", "Palatino Linotype", Palatino, Georgia, serif;
  --menu-small: system-ui, -apple-system, "Segoe UI", Roboto, Arial, sans-serif;
  --menu-line: color-mix(in srgb, var(--menu-ink) 22%, transparent);
  background: var(--menu-paper);
  color: var(--menu-ink);
  font: 16px/1.4 var(--menu-body);
  overflow-wrap: anywhere;
}

.theme-trattoria {
  --menu-paper: #fbf5e9;
  --menu-ink: #2b211b;
  --menu-soft: #6b5b4e;
  --menu-accent: #a32c1e;
}

.theme-garden {
  --menu-paper: #ffffff;
  --menu-ink: #1c2820;
  --menu-soft: #566459;
  --menu-accent: #246b41;
}

.theme-diner {
  --menu-paper: #fffbea;
  --menu-ink: #1b2733;
  --menu-soft: #505e6b;
  --menu-accent: #0b6a7d;
}

.theme-evening {
  --menu-paper: #171a21;
  --menu-ink: #f1ebdd;
  --menu-soft: #b0aa9c;
  --menu-accent: #e0b567;
}

.menu.theme-garden { --menu-body: var(--menu-small); --menu-display: var(--menu-small); }

.menu.theme-diner {
  --menu-body: var(--menu-small);
  --menu-display: Rockwell, "Roboto Slab", Georgia, serif;
}

.menu :where(h1, h2, h3, p, ul, dl, dd) {
  margin: 0;
  padding: 0;
  font: inherit;
  letter-spacing: normal;
}

.menu ul { list-style: none; }

.menu-top { padding: 36px 20px 22px; text-align: center; }

.menu-top h1 {
  margin-bottom: 10px;
  text-wrap: balance;
  color: var(--menu-accent);
  font: 700 30px/1.12 var(--menu-display);
}

.menu-top p { color: var(--menu-soft); font-size: 14px; }
.theme-diner .menu-top { background: var(--menu-accent); }
.theme-diner .menu-top :is(h1, p) { color: var(--menu-paper); }

.menu-jump {
  position: sticky;
  top: 0;
  z-index: 1;
  display: flex;
  justify-content: safe center;
  padding: 0 10px;
  overflow-x: auto;
  border-block: 1px solid var(--menu-line);
  background: var(--menu-paper);
  scrollbar-width: none;
}

.menu-jump > * {
  padding: 14px 10px;
  color: inherit;
  font: 600 12px/16px var(--menu-small);
  letter-spacing: 0.06em;
  text-decoration: none;
  text-transform: uppercase;
  white-space: nowrap;
}

.menu-course, .menu-foot {
  box-sizing: border-box;
  max-width: 640px;
  margin: 0 auto;
  padding: 26px 18px 6px;
}

.menu-course { scroll-margin-top: 36px; }

.menu-course h2 {
  color: var(--menu-accent);
  font: 700 20px/1.2 var(--menu-display);
  letter-spacing: 0.05em;
  text-transform: uppercase;
}

.menu-course .menu-note {
  margin-top: 2px;
  color: var(--menu-soft);
  font-size: 14px;
  font-style: italic;
}

.menu-sizes { display: flex; justify-content: end; align-items: end; }

.menu-sizes span {
  color: var(--menu-soft);
  font: 600 11px/1.2 var(--menu-small);
  letter-spacing: 0.05em;
  text-transform: uppercase;
}

.menu-sizes span, .menu-cell {
  flex: none;
  width: 68px;
  padding-left: 4px;
  box-sizing: content-box;
  text-align: right;
}

.menu-dish { padding: 9px 0; break-inside: avoid; }
.menu-line { display: flex; align-items: baseline; }
.menu-dish .menu-line { flex-wrap: wrap; }

/* A name keeps room for its longest word, up to the whole line. If that leaves too little for the
   prices, they move to the next line together, and stay under their sizes. */
.menu-line h3 {
  flex: 999 1 5.5em;
  width: 100%;
  max-width: max-content;
  font-weight: 700;
  overflow-wrap: break-word;
}

.menu-line::after {
  content: "";
  order: 1;
  flex: 1;
  min-width: 10px;
  margin: 0 0 0 6px;
  border-bottom: 2px dotted var(--menu-line);
}

.menu-line:not(:has(.menu-price))::after { display: none; }
.menu-line > :is(.menu-price, .menu-cells) { order: 2; flex: none; margin-left: auto; }
.menu-line > .menu-price { padding-left: 4px; }
.menu-cells { display: flex; align-items: baseline; }

.menu-price {
  font-variant-numeric: lining-nums tabular-nums;
  font-weight: 700;
  overflow-wrap: normal;
}

.menu-dish .menu-about { color: var(--menu-soft); font-size: 14px; }
.menu-dish .menu-labeled { display: flex; flex-wrap: wrap; gap: 0 16px; margin-top: 2px; }
.menu-labeled .menu-size { color: var(--menu-soft); font-size: 14px; font-weight: 400; }

.menu-labels { display: flex; flex-wrap: wrap; gap: 4px; margin-top: 4px; }

.menu-label {
  padding: 2px 8px;
  border-radius: 99px;
  background: color-mix(in srgb, var(--menu-accent) 13%, transparent);
  color: var(--menu-accent);
  font: 600 11px/1.4 var(--menu-small);
}

.menu-symbol {
  margin-left: 3px;
  color: var(--menu-accent);
  font: 700 12px/1 var(--menu-small);
  text-decoration: none;
  text-transform: none;
  vertical-align: 0.35em;
}

.menu .menu-extras { margin-top: 4px; color: var(--menu-soft); font-size: 14px; }
.menu-extras li { display: flex; flex-wrap: wrap; justify-content: space-between; gap: 0 12px; }
.menu-extras .menu-remark { font-size: 13px; font-style: italic; }
.menu-extras .menu-price { font-weight: 400; }
.menu-extras .menu-price span { display: inline-block; }
.menu-dish .menu-extras { padding-left: 10px; border-left: 2px solid var(--menu-line); }

.menu-course > .menu-extras {
  padding: 8px 12px;
  border: 1px solid var(--menu-line);
  border-radius: 8px;
}

.menu-foot {
  display: grid;
  gap: 10px;
  margin-top: 22px;
  padding-block: 20px 40px;
  border-top: 1px solid var(--menu-line);
  color: var(--menu-soft);
  font-size: 14px;
}

.menu-foot dl div { display: flex; gap: 8px; }

.menu-foot dt {
  flex: none;
  min-width: 26px;
  color: var(--menu-accent);
  font: 700 13px/20px var(--menu-small);
}

/* A screen reader says each price's size, which others see at the top of its column. */
.menu-cell { position: relative; font-size: 15px; }

.menu-cell .menu-size {
  position: absolute;
  width: 1px;
  height: 1px;
  overflow: hidden;
  clip-path: inset(50%);
  white-space: nowrap;
}

@media print {
  .menu-jump { display: none; }
}
