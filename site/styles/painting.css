/* The board that's being painted, and its brushes. */
.easel { --board-height: max(340px, 100vh - 340px); }

/* A finger that moves sideways paints, and one that moves up or down still scrolls. */
.easel .board { touch-action: pan-y; }
.easel .tile { --caption: 19cqh; cursor: crosshair; }
.easel .starring .tile { cursor: pointer; }
.easel .tile:focus-visible { outline: 3px solid var(--ink); outline-offset: 1px; }

/* This shrinks to nothing on a tile that's under 54px high, where it couldn't be read. */
.cost {
  color: #4c5566;
  font-size: clamp(0px, (100cqh - 54px) * 100, min(15cqh, 17cqw, 0.8rem));
  font-weight: 400;
  line-height: 1.25;
}

.welcome { margin: -4px 0 0; font-size: 0.9rem; }

.groups { display: grid; gap: 8px; }
.groups ul { gap: 6px; }
.groups li { gap: 0; padding: 2px 2px 2px 0; border-radius: 999px; }
.groups li > button:not(.brush, .lock) { margin-inline: -2px -5px; scale: 0.8; }
.groups .row { --gap: 2px; font-size: 0.85rem; }
.groups .muted { margin-inline-end: 6px; }
.groups .row .row { margin-inline-start: auto; }

.brush {
  display: flex;
  align-items: center;
  gap: 5px;
  padding: 3px 7px 3px 3px;
  border-radius: 999px;
  font-size: 0.85rem;
  font-weight: 600;
}

.brush[aria-pressed="true"] { background: var(--paint); color: var(--ink); }
.brush[aria-pressed="true"] .turn { background: var(--ink); color: white; }

.lock {
  display: grid;
  place-items: center;
  width: 26px;
  height: 26px;
  min-height: 0;
  margin-inline: 1px 3px;
  padding: 0;
  border-radius: 50%;
  color: var(--muted-foreground);
}

.lock > svg { width: 15px; height: 15px; }
.lock[aria-pressed="true"] { background: var(--foreground); color: var(--card); }

.star-brush { margin-inline-start: 4px; }
.star-brush[aria-pressed="true"] { background: var(--primary); color: var(--primary-foreground); }
.star-brush[aria-pressed="true"] > svg { fill: currentColor; }

.hint { margin: 0; color: var(--muted-foreground); font-size: 0.85rem; }

@media (min-width: 1101px) and (min-height: 700px) {
  .easel { position: sticky; top: 12px; }
}
