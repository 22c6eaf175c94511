@import "stet/look";
@import "./src/output/menu.css";

@palette { color: #b4432a; gray: warm }

:root {
  --radius: 10px;
  --font-size: 15px;
  --font-heading: "Iowan Old Style", "Palatino Linotype", Palatino, Georgia, serif;
  --font-typed: ui-monospace, "SF Mono", Menlo, Consolas, "Liberation Mono", monospace;
  /* Room for three prices such as 11.95/15.95/19.95, and the button that undoes a correction. */
  --price-field: 12rem;
  --desk: light-dark(#f6f1e9, #171412);
  --sheet: light-dark(#fffefb, #221e1b);
  --attention: light-dark(#8a5200, #f2bd68);
  --attention-wash: light-dark(#fff3d6, #3a2c12);
}

/* A field that takes the focus stays clear of the bars at the top and the bottom. */
main :is(input, textarea, select, button, summary) { scroll-margin-block: 90px; }
body { background: var(--desk); }

/* A white sheet on the desk, which holds one section or one group of settings. */
.sheet {
  display: grid;
  grid-template-columns: minmax(0, 1fr);
  gap: 14px;
  padding: 18px 20px;
  border: 1px solid var(--border);
  border-radius: 14px;
  background: var(--sheet);
}

.alert { margin: 0; }

.sheet h3 { margin: 0; font: 700 1.1rem/1.3 var(--font-heading); }

@media (width < 600px) {
  .sheet { padding: 14px 12px; }
}

.field-label { color: var(--muted-foreground); font-size: 0.78rem; font-weight: 600; }
label:has(> .field-label) { gap: 3px; margin: 0; }

/* Rows of fields. Where they fit on one line, only the first row shows its labels. */
.field-rows { display: grid; gap: 8px; margin: 0; padding: 0; list-style: none; }
.field-rows > li { display: grid; align-items: end; gap: 6px 8px; margin: 0; outline: none; }

@media (width >= 600px) {
  .field-rows > li + li .field-label { display: none; }
}

@media (width < 600px) {
  .field-rows { gap: 14px; }
  .field-rows > li + li { padding-top: 14px; border-top: 1px solid var(--border); }
}
