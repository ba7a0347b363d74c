/* The chart stays in clear view behind a form, since it shows what the form would do. */
dialog.editor {
  width: min(23.5rem, 100vw);
  max-width: none;

  &::backdrop { background: rgb(0 0 0 / 4%); backdrop-filter: none; }
  h2 { margin: 0; }
  input, select { min-width: 0; max-width: 100%; }
  .pair { display: grid; grid-template-columns: repeat(2, minmax(0, 1fr)); gap: 0.75rem; }
  :is(.pair, .resize, .borrower) :is(input, select) { width: 100%; }
  .resize { display: grid; grid-template-columns: minmax(0, 1fr) 5rem auto; gap: 0.5rem; align-items: end; }
  .loan { display: grid; grid-template-columns: minmax(0, 1fr); gap: 0.5rem; min-width: 0; }
  .borrower { display: grid; grid-template-columns: 5rem minmax(0, 1fr) auto; gap: 0.5rem; align-items: end; }
  .waits-field { display: grid; grid-template-columns: minmax(0, 1fr); gap: 0.4rem; }
  .alert { overflow-wrap: anywhere; }
  .verdict { margin: 0; font-weight: 600; overflow-wrap: anywhere; }
  .hint { margin: 0; color: var(--muted-foreground); font-size: 0.8rem; }
  footer .danger { margin-right: auto; }
}
