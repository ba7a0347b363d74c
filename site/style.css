@import "stet/look";
@import "./chart.css";
@import "./editor.css";
@import "./report.css";
@import "./sizes.css";

@palette { color: #3563d9; gray: warm; buttons: ink }

:root { --newcomer: light-dark(#f08a24, #f59e42); }

html, body { background: var(--sidebar); }

.app { max-width: 110rem; margin-inline: auto; padding: 0 1.5rem 3rem; }

main {
  display: grid;
  grid-template-columns: minmax(0, 1fr) 21.5rem;
  gap: 1rem 1.25rem;
  align-items: start;

  > hgroup { grid-column: 1 / -1; min-width: 0; }
}

.toolbar {
  display: flex;
  flex-wrap: wrap;
  align-items: center;
  gap: 0.25rem;
  padding-block: 0.75rem;

  .logo { display: flex; align-items: center; gap: 0.55rem; margin-right: 1rem; font-weight: 700; }
  .logo img { width: 1.6rem; }
  .quarters { display: flex; align-items: center; margin-right: auto; }
  > .primary { margin-left: 0.5rem; }
}
