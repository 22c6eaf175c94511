.app {
  --bar-height: 64px;
  display: grid;
  grid-template-columns: minmax(0, 820px) 390px;
  justify-content: center;
  gap: 0 44px;
  padding: var(--bar-height) 28px 0;
}

.bar {
  position: fixed;
  inset: 0 0 auto;
  z-index: 5;
  display: flex;
  justify-content: space-between;
  align-items: center;
  gap: 24px;
  box-sizing: border-box;
  height: var(--bar-height);
  padding: 0 max(28px, (100% - 1254px) / 2);
  border-bottom: 1px solid var(--border);
  background: var(--sheet);
}

h1 {
  display: flex;
  align-items: center;
  gap: 10px;
  margin: 0;
  font: 700 1.15rem var(--font-heading);
  white-space: nowrap;
}

h1 :global(svg) { color: var(--primary-text); }

.steps {
  gap: 2px;
  min-width: 0;
  margin: 0;
  padding: 3px;
  overflow-x: auto;
  border: 0;
  box-shadow: none;
  scrollbar-width: none;
}

.steps :global([role="tab"]) {
  display: flex;
  flex: none;
  align-items: center;
  gap: 7px;
  margin: 0;
  padding: 6px 12px 6px 7px;
  border: 0;
  border-radius: 99px;
  box-shadow: none;
}

.steps :global([aria-selected="true"]) {
  background: var(--primary);
  color: var(--primary-foreground);
}

.step-number {
  display: grid;
  place-items: center;
  width: 22px;
  height: 22px;
  border-radius: 50%;
  background: color-mix(in srgb, currentColor 16%, transparent);
  font-size: 12px;
}

.step-count {
  position: relative;
  min-width: 18px;
  border-radius: 9px;
  background: #f5c24d;
  color: #3d2800;
  font-size: 12px;
  font-weight: 700;
  line-height: 18px;
  text-align: center;
}

.step {
  display: grid;
  grid-template-columns: minmax(0, 1fr);
  gap: 16px;
  margin: 0;
  padding: 28px 0 0;
  outline: none;
}

h2 { margin: 0 0 6px; font: 700 1.8rem/1.15 var(--font-heading); outline: none; }
hgroup p { max-width: 44rem; margin: 0; color: var(--muted-foreground); }

aside {
  position: sticky;
  top: var(--bar-height);
  display: grid;
  grid-template: minmax(0, 800px) auto / minmax(0, 1fr);
  align-content: start;
  gap: 12px;
  box-sizing: border-box;
  height: calc(100dvh - var(--bar-height));
  padding: 24px 0 14px;
}

.caption { margin: 0; color: var(--muted-foreground); font-size: 0.85rem; text-align: center; }

.step-buttons {
  position: sticky;
  bottom: 0;
  z-index: 4;
  display: flex;
  gap: 8px;
  margin: 0 -6px;
  padding: 22px 6px 16px;
  background: linear-gradient(transparent, var(--desk) 16px);
}

.next { margin-left: auto; }
.open-preview { display: none; }

.preview-dialog {
  display: grid;
  grid-template: minmax(0, 1fr) auto auto / minmax(0, 1fr);
  gap: 8px;
  width: min(414px, 100vw);
  max-width: none;
  height: min(900px, 100dvh);
  max-height: none;
  padding: 12px;
}

/* Only the current step keeps its name. */
@media (width < 1240px) {
  .steps :global([aria-selected="false"]) { position: relative; padding-right: 7px; }

  .steps :global([aria-selected="false"]) .step-label {
    position: absolute;
    width: 1px;
    height: 1px;
    overflow: hidden;
    clip-path: inset(50%);
  }

  .steps :global([aria-selected="false"]) .step-count {
    position: absolute;
    top: -3px;
    right: -3px;
    scale: 0.85;
  }
}

@media (width < 1100px) {
  .app { grid-template-columns: minmax(0, 820px); }
  aside { display: none; }
  .open-preview { display: inline-flex; }
}

@media (width < 760px) {
  .app { --bar-height: 96px; padding-inline: 12px; }

  .bar {
    position: absolute;
    flex-direction: column;
    justify-content: center;
    align-items: stretch;
    gap: 4px;
    padding: 4px 9px 0;
  }

  h1 { padding-left: 6px; }
  h2 { font-size: 1.45rem; }
  .step { padding-top: 18px; }
  .steps { justify-content: space-between; gap: 0; }
  .steps :global([role="tab"][aria-selected="false"]) { padding-inline: 5px; }
  .step-buttons { gap: 4px; }
}
