/* The layout for narrow windows and for paper. */
@media screen and (width >= 1180px) {
  .report { position: sticky; top: 0.5rem; max-height: calc(100dvh - 1rem); overflow-y: auto; }
}

@media print, (width < 1180px) {
  .app main { grid-template-columns: minmax(0, 1fr); }
  .report { grid-template-columns: repeat(auto-fill, minmax(min(19rem, 100%), 1fr)); align-items: start; }
}

/* On a phone, a bar gets the whole width, under its name and its result. */
@media screen and (width < 720px) {
  body .app { padding-inline: 0.6rem; }
  .logo span { display: none; }
  .app .toolbar > .primary { width: 100%; margin: 0.25rem 0 0; }

  .headline { flex-direction: column; align-items: start; font-size: 1.3rem; }
  .headline .subject { max-width: 100%; }

  .chart-row { grid-template: "title result" auto "track track" 1fr / minmax(0, 1fr) auto; }
  .chart-row .result { padding: 0 0.9rem 0 0; text-align: end; }
  .work, .team { grid-template-rows: auto 4.25rem; padding-top: 0.5rem; }
  .work .title { align-content: start; padding-left: 2.6rem; }
  .track { margin-inline: 0.9rem; }
  .ranking .sortable-handle { top: 0.3rem; }

  /* Lines would run through the names here. */
  .gridlines, .legend li:has(.today) { display: none; }
}

@media print {
  .app { print-color-adjust: exact; }
  .toolbar button, .sortable-handle, .add, .on-trial .row, .report > button, hgroup > p { display: none; }
  .chart-row, .report section { break-inside: avoid; }
}
