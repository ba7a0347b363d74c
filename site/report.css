/* The headline keeps to one line, so the chart doesn't jump when it changes during a drag. */
.headline {
  display: flex;
  column-gap: 0.3em;
  margin: 0;
  font-size: 1.9rem;
  line-height: 1.3;
  letter-spacing: -0.02em;
  white-space: nowrap;

  .subject {
    overflow: hidden;
    text-overflow: ellipsis;
    box-shadow: inset 0 -0.14em var(--newcomer);
  }
}

.report {
  display: grid;
  gap: 0.6rem;
  outline: none;

  section {
    display: grid;
    gap: 0.5rem;
    padding: 0.75rem 0.9rem;
    background: var(--card);
    border: 1px solid var(--border);
    border-radius: 14px;
  }

  h2 {
    margin: 0;
    color: var(--muted-foreground);
    font-size: 0.7rem;
    letter-spacing: 0.06em;
    text-transform: uppercase;
  }

  ul { display: grid; gap: 0.6rem; margin: 0; padding: 0; list-style: none; }
  li { display: grid; grid-template-columns: 1fr auto; align-items: center; gap: 0.1rem 0.5rem; margin: 0; }
  b { font-weight: 600; overflow-wrap: anywhere; }
  p { margin: 0; }
  small { grid-column: 1 / -1; color: var(--muted-foreground); font-size: 0.78rem; }

  .on-trial { border-color: var(--newcomer); background: color-mix(in srgb, var(--newcomer) 9%, var(--card)); }
  [data-trouble="broken"] h2 { color: var(--destructive); }
}

.remedies {
  > div { margin: 0 -0.5rem -0.3rem; }

  button {
    display: grid;
    grid-template-columns: 1fr auto;
    align-items: center;
    gap: 0 0.5rem;
    width: 100%;
    padding: 0.35rem 0.5rem;
    border-radius: 8px;
    line-height: 1.3;
    text-align: start;
    cursor: pointer;
  }

  button:hover { background: var(--selected); }
  button small { grid-column: 1; overflow-wrap: anywhere; }
  b, svg { color: var(--primary-text); }
  svg { grid-area: 1 / 2 / 3; }
}
