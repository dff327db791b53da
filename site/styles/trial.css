/* The trial scan. */
.stage {
  --board-height: max(300px, 100vh - 215px);
  display: grid;
  grid-template-columns: minmax(0, 1fr) 340px;
  align-items: start;
  gap: 16px;
}

/* It has as many lines as the phrase needs, and keeps that height through a try, so that the board
   never shifts under the child's eyes. */
.message {
  display: flex;
  flex-wrap: wrap;
  align-content: center;
  align-items: baseline;
  min-height: 2.1em;
  padding: 0.3em 0.6em;
  border-radius: 14px;
  background: var(--desk);
  font: 700 clamp(1.1rem, 2.2vw, 1.7rem) / 1.5 var(--font-heading);
  overflow-wrap: anywhere;
}

.message > small { font-size: 1rem; font-weight: 400; }
.message :is(.spoken, .unspoken, .missing) { margin-inline-end: 0.48em; }
.message .missing { gap: 0; }
.message .missing > * { font-weight: 400; }

/* These take only the room that the phrase leaves on their line, so they never push a word of it
   out of sight. The reversed column keeps the newest of them in view. */
.strays {
  display: flex;
  flex: 1 0 0;
  flex-direction: column-reverse;
  align-self: start;
  max-width: max-content;
  height: 1lh;
  overflow: hidden;
  overflow-wrap: normal;
}

.strays p { flex: none; margin: 0; overflow: hidden; text-overflow: ellipsis; }

/* A word is as wide now as it will be once it's said, so that the lines break in the same places. */
.unspoken::after {
  content: attr(data-text);
  display: block;
  height: 0;
  font-weight: 700;
  visibility: hidden;
  overflow: hidden;
}

.unspoken {
  color: var(--muted-foreground);
  font-weight: 400;
  text-decoration: underline dotted 2px;
  text-underline-offset: 0.25em;
}

/* The paint fades by mixing, since see-through patches would show where they overlap. */
.scanning .square:not(:has(.in-play))::before,
.scanning .square:not(:has(.in-play))::after { background: color-mix(in srgb, var(--paint) 35%, var(--card)); }

.scanning .tile:not(.in-play),
.scanning .tile:not(.in-play) + .turn { opacity: 0.6; }
.scanning .in-play:not(.lit) { opacity: 0.75; }

.tile.lit {
  background: white;
  outline: max(3px, var(--cell) * 0.045) solid var(--ink);
}

.tile.wanted .word { text-decoration: underline dotted 0.12em; text-underline-offset: 0.2em; }

.switch {
  --cap: #d23c34;
  display: grid;
  place-items: center;
  width: 168px;
  height: 168px;
  margin: 8px auto 14px;
  padding: 20px;
  border-radius: 50%;
  background: radial-gradient(circle at 35% 25%, #ffffff40, transparent 55%) var(--cap);
  box-shadow: 0 7px 0 color-mix(in srgb, var(--cap) 65%, black), 0 7px 0 9px #3a4252;
  color: white;
  font: 700 1.25rem / 1.15 var(--font-heading);
  text-align: center;
  white-space: normal;
  touch-action: none;
  user-select: none;
}

.switch[data-ending="whole"] { --cap: #22844a; }
.switch[data-ending="part"] { --cap: #f5b731; color: var(--ink); }
.switch:focus-visible { outline-offset: 18px; }

.switch:active,
.switch.down {
  translate: 0 5px;
  box-shadow: 0 2px 0 color-mix(in srgb, var(--cap) 65%, black), 0 2px 0 9px #3a4252;
}

/* The switch's base is drawn outside it. A scroll is rounded to a pixel, which mustn't cut the message. */
.switch,
.stage .board { scroll-margin-block-end: 16px; }
.message { scroll-margin-block-start: 1px; }

.stage .hint { text-align: center; }
.stage .row { justify-content: center; }
.stage select { width: 100%; }

.score { display: grid; margin: 0; font-size: 0.9rem; font-variant-numeric: tabular-nums; }
.score div { display: flex; align-items: baseline; justify-content: space-between; gap: 8px; padding-block: 6px; }
.score dt { color: var(--muted-foreground); }
.score dd { margin: 0; }
.score .taken { border-top: 1px solid var(--border); font-weight: 700; }

.verdict { margin: 0; font-weight: 600; text-align: center; overflow-wrap: anywhere; }
.verdict[data-ending="whole"] { color: var(--good); }

.verdict[data-ending="part"] {
  padding: 10px 12px;
  border-radius: var(--radius);
  background: var(--note);
  color: light-dark(#8a5a00, #f5c85c);
}

@media (max-width: 640px), (orientation: portrait) {
  .stage { --board-height: 50vh; grid-template-columns: minmax(0, 1fr); }
  .switch { order: -1; width: 140px; height: 140px; }
}
