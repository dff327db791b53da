/* The suggestions, and the dialog that compares one with the board. */
.suggestions { display: grid; gap: 12px; outline: none; }

.suggestion {
  display: grid;
  grid-template-columns: minmax(110px, 30%) minmax(0, 1fr);
  align-items: center;
  gap: 16px;
  padding-bottom: 12px;
  border-bottom: 1px solid var(--border);
}

.suggestion > div { display: grid; gap: 3px; }
.suggestion h3 { margin: 0; font-size: 1rem; }
.suggestion .row { --gap: 4px; margin-top: 4px; }

.saving { margin: 0; font-size: 0.9rem; font-variant-numeric: tabular-nums; }
.saving b { margin-inline-end: 8px; color: var(--good); }

.delay-count { margin: 0; font-size: 0.85rem; }

/* At this size the pictures would hide the paint, which is all that has changed. */
.thumbnail { --board-height: 130px; }
.thumbnail .board { --gutter: 2px; }
.thumbnail :is(.tile, .star) { display: none; }
.thumbnail .square > .turn { inset: 0; height: auto; margin: auto; background: none; font-size: calc(var(--cell) * 0.45); }

.comparison { --board-height: 40vh; width: min(1040px, 100vw - 24px); }
.comparison > header { display: flex; flex-wrap: wrap; align-items: center; gap: 8px; }
.comparison h2 { margin: 0 auto 0 0; }

.marked-phrase { display: flex; flex-wrap: wrap; align-items: baseline; gap: 2px 0.4em; }
.marked-phrase .said { font-weight: inherit; }

.sides {
  display: grid;
  grid-template-columns: repeat(auto-fit, minmax(260px, 1fr));
  gap: 16px 28px;
}

.sides figure { margin: 0; }
.sides figcaption { display: grid; margin-bottom: 8px; text-align: center; }
.sides figcaption b { color: var(--foreground); font-size: 1rem; }

.urgent-changes .star { vertical-align: -0.1em; }
.urgent-changes td:first-child { overflow-wrap: anywhere; }

.delays h3 { margin: 0; font-size: 1rem; }

.delays ol {
  display: grid;
  grid-template-columns: repeat(auto-fill, minmax(210px, 1fr));
  gap: 0 28px;
  margin: 0;
  padding: 0;
  list-style: none;
}

.delays li { display: flex; align-items: baseline; gap: 6px; margin: 6px 0 0; }
.delays b { margin-inline-end: auto; overflow-wrap: anywhere; }
.delays small { min-width: 6.5em; text-align: end; white-space: nowrap; }

@media (max-width: 640px) {
  .saving b { display: block; }
  .comparison :is(td, th) { padding-inline: 4px; }
  .comparison td:is(:first-child, :last-child) { min-width: 0; white-space: normal; }
  .comparison td b { display: block; white-space: nowrap; }
  .comparison .urgent-changes :is(td, td b) { white-space: normal; }
}
