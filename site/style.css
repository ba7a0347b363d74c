@import "stet/look";
@import "./chart.css";
@import "./report.css";

@palette { color: #3563d9; gray: warm; buttons: ink }

:root { --newcomer: light-dark(#f08a24, #f59e42); }

html, body { background: var(--sidebar); }

.app { max-width: 110rem; margin-inline: auto; padding: 0 1.5rem 3rem; }

main {
  display: grid;
  grid-template-columns: minmax(0, 1fr) 21.5rem;
  gap: 1rem 1.25rem;
  align-items: start;

  > hgroup { grid-column: 1 / -1; min-width: 0; }
}
