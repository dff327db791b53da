/* The planning screen: the board on one side, and its costs on the other. */
.workbench {
  display: grid;
  grid-template-columns: minmax(0, 1fr) minmax(0, 1fr);
  align-items: start;
  gap: 16px;
}

.findings {
  display: grid;
  grid-template-columns: minmax(0, 1fr);
  gap: 16px;
}

.summary {
  display: flex;
  flex-wrap: wrap;
  align-items: end;
  gap: 8px 24px;
  margin: 0;
}

.summary dt { color: var(--muted-foreground); font-size: 0.85rem; }

.summary dd {
  margin: 0;
  font: 700 1.25rem / 1.4 var(--font-heading);
  font-variant-numeric: tabular-nums;
}

.summary .headline { margin-inline-end: auto; }
.summary .headline dd { color: var(--primary-text); font-size: 2.3rem; line-height: 1.1; }

.pace {
  display: grid;
  grid-template-columns: repeat(auto-fit, minmax(180px, 1fr));
  gap: 8px 28px;
}

.slider { gap: 2px; font-size: 0.9rem; font-weight: 400; }
.slider input { width: 100%; }

.missing-words {
  display: flex;
  flex-wrap: wrap;
  gap: 6px;
  padding: 10px 12px;
  border-radius: var(--radius);
  background: var(--note);
  font-size: 0.9rem;
  overflow-wrap: anywhere;
}

.missing-words p { flex-basis: 100%; margin: 0; }

.phrases { --row-background: var(--card); }
.phrases :is(td, th) { padding-inline: 6px; }
.phrases td:not(:first-child) { white-space: nowrap; }

.beads {
  display: flex;
  flex-wrap: wrap;
  gap: 4px 10px;
}

.strand { display: grid; gap: 1px; }
.strand .said { font-weight: 600; line-height: 1.25; }
.strand.missing { color: var(--muted-foreground); }
.strand small { font-size: 0.7rem; line-height: 11px; }

.dots {
  display: flex;
  flex-wrap: wrap;
  align-items: center;
  gap: 2px;
}

.wait,
.press {
  display: inline-block;
  flex: none;
  width: 6px;
  height: 6px;
  border-radius: 50%;
  background: var(--paint, #b3b9c2);
}

.press {
  width: 11px;
  height: 11px;
  border: 2px solid var(--foreground);
}

.legend {
  display: grid;
  gap: 4px;
  margin: 0;
  color: var(--muted-foreground);
  font-size: 0.8rem;
}

.legend div { display: grid; grid-template-columns: 5.5em 1fr; }
.legend dt { color: var(--foreground); font-weight: 600; }
.legend dd { margin: 0; }
.legend i { margin-inline-end: 6px; }
.legend .wait { margin-inline: 2px 9px; vertical-align: 1px; }

@media (max-width: 1000px) {
  .workbench { grid-template-columns: minmax(0, 1fr); }
}
