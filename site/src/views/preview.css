.phone {
  box-sizing: border-box;
  min-height: 0;
  height: 100%;
  padding: 10px;
  border-radius: 40px;
  background: #1f1b18;
  box-shadow: 0 0 0 1px light-dark(#000, #4a423c), 0 24px 48px -20px rgb(60 30 10 / 0.5);
}

.screen {
  position: relative;
  height: 100%;
  overflow-y: auto;
  overscroll-behavior: contain;
  scroll-padding-block: 20px 180px;
  scroll-behavior: smooth;
  border-radius: 30px;
  scrollbar-width: none;
}

li { scroll-margin-top: 50px; }
.menu-dish { transition: background 0.3s, box-shadow 0.3s; }

.followed {
  --glow: color-mix(in srgb, var(--menu-accent) 8%, transparent);
  background: var(--glow);
  box-shadow: -18px 0 var(--glow), 18px 0 var(--glow);
}
