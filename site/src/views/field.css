.field {
  position: relative;
  display: grid;
  grid-template-columns: minmax(0, 1fr);
  gap: 3px;
  min-width: 0;
  margin: 0;
}

textarea { min-height: 32px; padding-block: 5px; line-height: 20px; resize: none; }
input, textarea { width: 100%; min-width: 0; background: var(--sheet); text-overflow: ellipsis; }
input::placeholder { font-style: italic; }

.corrected :is(input, textarea) {
  padding-right: 32px;
  background: color-mix(in srgb, var(--primary) 6%, var(--sheet));
}

button { position: absolute; right: 3px; bottom: 4px; color: var(--primary-text); }
