.field { position: relative; display: grid; grid-template-columns: minmax(0, 1fr); gap: 3px; min-width: 0; margin: 0; }
input { width: 100%; min-width: 0; background: var(--sheet); text-overflow: ellipsis; }
input::placeholder { font-style: italic; }
.corrected input { padding-right: 32px; background: color-mix(in srgb, var(--primary) 6%, var(--sheet)); }
button { position: absolute; right: 3px; bottom: 4px; color: var(--primary-text); }
