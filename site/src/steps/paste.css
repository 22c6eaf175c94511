textarea {
  height: max(20rem, 100dvh - 20rem);
  max-height: none;
  padding: 18px 22px;
  field-sizing: fixed;
  border-radius: 14px;
  background: var(--sheet);
  font: 14px/1.55 var(--font-typed);
  white-space: pre;
}

@media (width < 600px) {
  textarea { padding: 12px; font-size: 12px; }
}

textarea::placeholder { color: color-mix(in srgb, var(--muted-foreground) 65%, transparent); }
