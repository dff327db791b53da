/* The planning screen: the board on one side, and its costs on the other. */
.workbench {
  display: grid;
  grid-template-columns: minmax(0, 1fr) minmax(580px, 1fr);
  align-items: start;
  gap: 16px;
}

.findings {
  display: grid;
  grid-template-columns: minmax(0, 1fr);
  gap: 16px;
}

.summary {
  display: flex;
  flex-wrap: wrap;
  align-items: end;
  gap: 8px 24px;
  margin: 0;
}

.summary dt { color: var(--muted-foreground); font-size: 0.85rem; }

.summary dd {
  margin: 0;
  font: 700 1.25rem / 1.4 var(--font-heading);
  font-variant-numeric: tabular-nums;
}

.summary .headline { margin-inline-end: auto; }
.summary .headline dd { color: var(--primary-text); font-size: 2.3rem; line-height: 1.1; }

.pace {
  display: grid;
  grid-template-columns: repeat(auto-fit, minmax(180px, 1fr));
  gap: 8px 28px;
}

.slider { gap: 2px; font-size: 0.9rem; font-weight: 400; }
.slider input { width: 100%; }

.urgent-words {
  display: flex;
  flex-wrap: wrap;
  gap: 4px 24px;
  margin: 0;
  padding: 0;
  list-style: none;
}

.urgent-words li { display: flex; align-items: baseline; gap: 6px; margin: 0; break-inside: avoid; }
.urgent-words .star { align-self: center; }
.urgent-words b { overflow-wrap: anywhere; }
.urgent-words b + span { font-size: 0.9rem; white-space: nowrap; }

.missing-words {
  display: flex;
  flex-wrap: wrap;
  gap: 6px;
  padding: 10px 12px;
  border-radius: var(--radius);
  background: var(--note);
  font-size: 0.9rem;
  overflow-wrap: anywhere;
}

.missing-words p { flex-basis: 100%; margin: 0; }

.phrases { --row-background: var(--card); }
.phrases :is(td, th) { padding-inline: 6px; }
.phrases th { padding-inline: 0 6px; }
.phrases th:first-child { padding-inline-start: 6px; }
.phrases td:not(:first-child) { white-space: nowrap; }

.beads {
  display: flex;
  flex-wrap: wrap;
  gap: 4px 10px;
}

.strand { display: grid; gap: 1px; }
.strand .said { font-weight: 600; line-height: 1.25; }
.strand.missing { color: var(--muted-foreground); }
.strand small { font-size: 0.7rem; line-height: 11px; }

.dots {
  display: flex;
  flex-wrap: wrap;
  align-items: center;
  gap: 2px;
}

.wait,
.press {
  display: inline-block;
  flex: none;
  width: 6px;
  height: 6px;
  border-radius: 50%;
  background: var(--paint, #b3b9c2);
}

.press {
  width: 11px;
  height: 11px;
  border: 2px solid var(--foreground);
}

.legend {
  display: grid;
  gap: 4px;
  margin: 0;
  color: var(--muted-foreground);
  font-size: 0.8rem;
}

.legend div { display: grid; grid-template-columns: 5.5em 1fr; }
.legend dt { color: var(--foreground); font-weight: 600; }
.legend dd { margin: 0; }
.legend i { margin-inline-end: 6px; }
.legend .wait { margin-inline: 2px 9px; vertical-align: 1px; }

@media (max-width: 1100px) {
  .workbench { grid-template-columns: minmax(0, 1fr); }
}

/* On a phone each phrase has a line to itself, with its figures under their headings. */
@media (max-width: 640px) {
  .summary .headline { flex-basis: 100%; }
  .phrases :is(table, thead, tbody) { display: block; min-width: 0; }

  .phrases tr {
    display: grid;
    grid-template-columns: 1fr 1fr 1.2fr 1.4fr 1.5fr;
    position: relative;
    border-bottom: 1px solid var(--border);
  }

  .phrases :is(td, th) { display: block; width: auto; height: auto; padding: 3px 0; border: 0; }
  .phrases td:first-child { grid-column: 1 / -1; padding: 8px 44px 0 0; }
  .phrases td:last-child { position: absolute; top: 2px; right: 0; }
  .phrases th:is(:first-child, :last-child) { position: absolute; clip-path: inset(50%); }
}
