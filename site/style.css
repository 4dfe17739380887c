@import "stet/look";

@palette { color: #b4502a; gray: warm }

:root {
  --font-heading: "Iowan Old Style", "Palatino Linotype", Palatino, Georgia, "Liberation Serif", serif;
  --radius: 10px;
  --paper: light-dark(#f7f0e4, #141110);
  --sheet: light-dark(#fffbf3, #1f1b18);
  --backcloth: #4d7472;
}

:root, body { background: var(--paper) }

main {
  display: grid;
  grid-template-columns: minmax(0, 1fr) minmax(320px, 30%);
  gap: 16px 24px;
  align-items: start;
  max-width: 1440px;
  margin: 0 auto;
  padding: 18px 24px 48px;
}

canvas { display: block; width: 100% }

.studio {
  border-radius: 10px;
  background: radial-gradient(circle at 50% 42%, #7c9f9a, var(--backcloth) 78%);
}

.masthead {
  grid-column: 1 / -1;
  display: flex;
  flex-wrap: wrap;
  gap: 8px 24px;
  align-items: center;
  justify-content: space-between;
}

h1 { font-size: 2rem; line-height: 1.1 }

.home { display: grid; grid-template-columns: minmax(0, 1fr); gap: 12px }

/* Her name is in several of these, and may be one long word. */
h2 { font: 700 1.25rem/1.25 var(--font-heading); overflow-wrap: anywhere }

.panel {
  display: grid;
  grid-template-columns: minmax(0, 1fr);
  gap: 10px;
  padding: 14px 16px;
  border-radius: 14px;
  background: var(--sheet);
  box-shadow: 0 1px 4px #2a180d22;
}

@media (max-width: 900px) {
  main { grid-template-columns: minmax(0, 1fr); padding: 14px 12px 40px }
  h1 { font-size: 1.6rem }

  /* In one column, the close-up comes before the reasons for her choice. */
  .home { display: contents }
  .reasons, .album, .family { order: 1 }
}

/* A table's columns close up, so that its last numbers aren't out of sight on a phone. */
@media (max-width: 560px) {
  dialog table { min-width: 0; table-layout: auto }
  dialog :is(th, td) { width: auto; min-width: 0; padding-inline: 6px }
}
