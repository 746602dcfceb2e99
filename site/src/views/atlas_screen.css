.atlas {
  min-height: 100dvh;
  padding: 0 max(20px, 50vw - 720px) 28px;
  display: grid;
  grid-template-columns: minmax(0, max(100dvh - 84px, 520px)) minmax(300px, 1fr);
  grid-template-rows: auto 1fr;
  gap: 0 32px;
  align-items: start;
  background: #eadfc6;
  color: #181e34;
}

nav {
  grid-column: 1 / -1;
  display: flex;
  flex-wrap: wrap;
  align-items: center;
  gap: 8px;
  min-height: 64px;
  padding-block: 8px;
}

.back { margin-inline-end: auto }
.copies { display: flex; gap: inherit }

#chart {
  display: block;
  width: 100%;
  aspect-ratio: 1;
  position: sticky;
  top: 16px;
  box-shadow: 0 3px 18px rgb(60 40 10 / 0.28);
}

section { display: grid; gap: 14px }
h2 { font-size: 1.6rem; font-style: italic; font-weight: 400 }

ul {
  margin: 0;
  padding: 0;
  display: grid;
  grid-template-columns: repeat(auto-fill, minmax(200px, 1fr));
  gap: 18px;
  list-style: none;
  outline: none;
}

@media screen and (width < 900px) {
  .atlas { padding-inline: 10px; display: block }
  #chart { position: static; margin-bottom: 24px }
  ul { grid-template-columns: repeat(auto-fill, minmax(160px, 1fr)); gap: 10px }
}

@media screen and (width < 800px) {
  nav { gap: 4px }
  nav a, nav :global(button) { padding-inline: 8px; font-size: 0.9rem }
}

@media screen and (width < 660px) {
  .copies { order: 1; width: 100% }
  .copies :global(button) { flex: 1 }
}

@media screen and (width < 370px) {
  nav :global(svg) { display: none }
}

/* The chart has the first sheet to itself, and the plates follow in rows of three. */
@media print {
  .atlas { min-height: 0; padding: 0; display: block; background: none }
  nav, section.unfilled { display: none }
  #chart { position: static; width: auto; max-width: 100%; max-height: 98vh; margin-inline: auto; box-shadow: none }
  section { display: block; break-before: page }
  h2 { margin-bottom: 12px }
  ul { grid-template-columns: repeat(3, 1fr); gap: 12px }
}
