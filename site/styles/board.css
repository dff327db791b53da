/* The board. Its colors are the same in dark mode, since a child learns them. */
[data-paint="yellow"] { --paint: #f6cd4c; }
[data-paint="green"] { --paint: #79c98b; }
[data-paint="blue"] { --paint: #7db7f0; }
[data-paint="pink"] { --paint: #f6a3c8; }
[data-paint="orange"] { --paint: #f99f57; }
[data-paint="purple"] { --paint: #c29bea; }
[data-paint="teal"] { --paint: #4fcfc8; }
[data-paint="red"] { --paint: #ee7570; }
[data-paint="lime"] { --paint: #c3de5a; }
[data-paint="brown"] { --paint: #c29d78; }
[data-paint="indigo"] { --paint: #8b8ee8; }
[data-paint="gray"] { --paint: #b3b9c2; }

.board {
  --shape: calc(var(--columns) * 1.12 / var(--rows));
  --gutter: clamp(3px, 0.5vw, 6px);
  container-type: inline-size;
  isolation: isolate;
  display: grid;
  grid-template: repeat(var(--rows), minmax(0, 1fr)) / repeat(var(--columns), minmax(0, 1fr));
  gap: var(--gutter);
  aspect-ratio: var(--shape);
  width: min(100%, var(--board-height, 60vh) * var(--shape));
  margin-inline: auto;
  color: var(--ink);
  user-select: none;
}

.board > * {
  --cell: calc(100cqw / var(--columns));
  --corner: calc(var(--cell) * 0.15);
}

.square { position: relative; }

/* A square's paint reaches under each neighbor in its group, so that they make one patch. */
.square::before,
.square::after {
  content: "";
  position: absolute;
  inset: 0;
  z-index: -1;
  border-radius: var(--corner);
  background: var(--paint);
}

.square.joins-right::before { right: calc(-100% - var(--gutter)); }

.square.joins-down::after,
.square.joins-right.joins-down.joins-corner::before { bottom: calc(-100% - var(--gutter)); }

.gap {
  margin: 6%;
  border: 1.5px dashed var(--border);
  border-radius: var(--corner);
}

.tile {
  container-type: size;
  position: absolute;
  inset: 6%;
  display: flex;
  flex-direction: column;
  align-items: center;
  justify-content: center;
  gap: 0;
  height: auto;
  min-height: 0;
  padding: 0;
  border: 0;
  border-radius: calc(var(--corner) * 0.7);
  background: color-mix(in srgb, var(--paint) 16%, white);
  color: inherit;
  overflow: hidden;
}

.picture {
  font-size: 36cqh;
  line-height: 1.25;
}

.word {
  font: 700 min(max(26cqh, 11px), 34cqh, 155cqw / var(--letters)) / 1.1 var(--font-heading);
  text-align: center;
  white-space: normal;
}

.picture + .word { font-size: min(max(20cqh, 10px), 30cqh, 155cqw / var(--letters)); }

.turn {
  display: inline-grid;
  flex: none;
  place-items: center;
  width: 1.7em;
  height: 1.7em;
  border-radius: 50%;
  background: var(--paint);
  color: var(--ink);
  font-size: 0.8rem;
  font-weight: 700;
  line-height: 1;
}

.square > .turn {
  position: absolute;
  top: 2%;
  left: 2%;
  font-size: max(7px, var(--cell) * 0.14);
  pointer-events: none;
}
