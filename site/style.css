@import "stet/look";
@import "./chart.css";

@palette { color: #3563d9; gray: warm; buttons: ink }

:root { --newcomer: light-dark(#f08a24, #f59e42); }

html, body { background: var(--sidebar); }

.app { max-width: 110rem; margin-inline: auto; padding: 0 1.5rem 3rem; }
