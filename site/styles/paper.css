/* The printout, and its preview on the screen. */
@page { size: landscape; margin: 10mm; }

.print-bar { display: flex; flex-wrap: wrap; align-items: center; justify-content: center; gap: 8px 20px; }
.papers { display: grid; grid-template-columns: minmax(0, 900px); justify-content: center; gap: 20px; }

/* The board's height fits both A4 and Letter, with room for the order below it. */
.paper {
  --board-height: 168mm;
  background: white;
  color: var(--ink);
  print-color-adjust: exact;
}

.paper h2 { margin: 0 0 8px; }
.paper h3 { margin: 16px 0 8px; font-size: 1rem; break-after: avoid; }

.scan-order {
  display: flex;
  flex-wrap: wrap;
  align-items: center;
  justify-content: center;
  gap: 2px 14px;
  margin: 12px 0 0;
  font-size: 0.9rem;
}

.how { margin: 0; padding-inline-start: 1.4em; }
.group-list, .phrase-list { display: grid; margin: 0; padding: 0; list-style: none; }
.group-list { gap: 4px; }
.group-list li { display: grid; grid-template-columns: auto 4.5em 1fr; align-items: baseline; gap: 8px; }
.phrase-list { grid-template-columns: repeat(auto-fill, minmax(240px, 1fr)); gap: 0 28px; }

.phrase-list li {
  display: flex;
  justify-content: space-between;
  gap: 8px;
  padding-block: 6px;
  border-top: 1px solid #ddd;
  break-inside: avoid;
}

.paper li { margin: 0; }
.phrase-list li > small { white-space: nowrap; }

@media screen {
  .paper-only { display: none; }

  .paper {
    --board-height: 540px;
    padding: clamp(12px, 3vw, 36px);
    box-shadow: 0 1px 3px #0002, 0 8px 24px #0001;
  }
}

@media print {
  html, body { background: white; }
  .app { max-width: none; padding: 0; }
  .masthead, .alert, .print-bar, .workbench, .stage { display: none; }
  .papers, [role="tabpanel"] { display: block; }
  .guide { break-before: page; }

  /* The first row's numbers may rise above the board, and have to stay on the sheet. */
  .paper:not(.guide) { padding-top: 6px; }
}
