@import "stet/look";

@palette { color: #1f6f8b; gray: cool }

:root {
  --font-size: 14px;
  --radius: 8px;
  --font-report: "Iowan Old Style", Charter, "Bitstream Charter", Georgia, serif;
  --desk: light-dark(#edf1f4, #0c1116);
  --panel: light-dark(#fff, #151c23);
  --normal: light-dark(#17795a, #5fd0a5);
  --abnormal: light-dark(#c2362b, #ff8f82);
  --unseen: light-dark(#6a4fc0, #b5a2ff);
  --unreviewed: light-dark(#606d7a, #97a5b3);
  --missing: light-dark(#8a5800, #f2c063);
}

/* Anything that shows a mark takes its color from --mark. */
[data-mark="normal"] { --mark: var(--normal) }
[data-mark="abnormal"] { --mark: var(--abnormal) }
[data-mark="unseen"] { --mark: var(--unseen) }
[data-mark="unreviewed"] { --mark: var(--unreviewed) }

body { background: var(--desk) }

.app {
  display: flex;
  flex-direction: column;
  height: 100dvh;
}

main {
  flex: 1;
  min-height: 0;
}

.desk {
  display: grid;
  grid-template-columns: minmax(30rem, 1.25fr) minmax(0, 1.2fr) minmax(19rem, 0.95fr);
  gap: 0.75rem;
  height: 100%;
  margin: 0;
  padding: 0.75rem;
}

.panel {
  display: flex;
  flex-direction: column;
  min-width: 0;
  min-height: 0;
  border: 1px solid var(--border);
  border-radius: 12px;
  background: var(--panel);
}

.panel > header {
  display: flex;
  flex: none;
  flex-wrap: wrap;
  gap: 0.25rem 0.5rem;
  align-items: center;
  min-height: 2.75rem;
  padding: 0.25rem 1rem;
  border-bottom: 1px solid var(--border);
}

.panel > header h2 {
  margin: 0 auto 0 0;
  font-size: 0.95rem;
}

.scrolls {
  flex: 1;
  min-height: 0;
  overflow-y: auto;
}

/* A titled part of a panel, below its main content. */
.aside {
  padding: 0.8rem 1.4rem 1rem;
  border-top: 1px solid var(--border);
}

.aside h3 {
  margin: 0 0 0.4rem;
  color: var(--muted-foreground);
  font-size: 0.74rem;
  font-weight: 650;
  letter-spacing: 0.05em;
  text-transform: uppercase;
}

/* The report stays beside the outline for as long as it fits, and the wording drops below them. */
@media (max-width: 1180px) {
  .app { height: auto }

  .desk { grid-template-columns: minmax(30rem, 1fr) minmax(0, 1fr) }
  .desk > .outline,
  .desk > .report { height: 68dvh }
  .desk > :last-child { grid-column: 1 / -1 }
}

@media (max-width: 820px) {
  .desk {
    grid-template-columns: minmax(0, 1fr);
    gap: 0.5rem;
    padding: 0.5rem;
  }

  .desk > .outline { height: max(52dvh, 18rem) }
  .desk > .report { height: auto }
  .panel > header,
  .aside { padding-inline: 0.8rem }
}
