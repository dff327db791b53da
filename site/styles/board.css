/* The board. Its colors are the same in dark mode, since a child learns them. */
[data-paint="yellow"] { --paint: #f6cd4c; }
[data-paint="green"] { --paint: #79c98b; }
[data-paint="blue"] { --paint: #7db7f0; }
[data-paint="pink"] { --paint: #f6a3c8; }
[data-paint="orange"] { --paint: #f99f57; }
[data-paint="purple"] { --paint: #c29bea; }
[data-paint="teal"] { --paint: #4fcfc8; }
[data-paint="red"] { --paint: #ee7570; }
[data-paint="lime"] { --paint: #c3de5a; }
[data-paint="brown"] { --paint: #c29d78; }
[data-paint="indigo"] { --paint: #8b8ee8; }
[data-paint="gray"] { --paint: #b3b9c2; }

.board {
  --shape: calc(var(--columns) * 1.12 / var(--rows));
  --gutter: clamp(3px, 0.5vw, 6px);
  container-type: inline-size;
  isolation: isolate;
  display: grid;
  grid-template: repeat(var(--rows), minmax(0, 1fr)) / repeat(var(--columns), minmax(0, 1fr));
  gap: var(--gutter);
  aspect-ratio: var(--shape);
  width: min(100%, var(--board-height, 60vh) * var(--shape));
  margin-inline: auto;
  color: var(--ink);
  user-select: none;
}

/* This makes it a length, so that it's still the board's cell inside a square or a tile. */
@property --cell { syntax: "<length>"; inherits: true; initial-value: 0px; }

.board > * {
  --cell: calc(100cqw / var(--columns));
  --corner: calc(var(--cell) * 0.15);
}

.square { container: square / inline-size; position: relative; }

.square > * {
  --number-type: max(7px, var(--cell) * 0.14);
  --number-top: calc(var(--cell) * 0.018);
  --number-height: calc(var(--number-type) * 1.7);
}

/* A small square has no room to spare, so its number is a tab that rises into the gutter. */
@container square (width < 68px) {
  .square > * {
    --number-top: calc(-1 * var(--gutter));
    --number-height: calc(var(--number-type) * 1.25);
  }
}

/* A square's paint reaches under each neighbor in its group, so that they make one patch. */
.square::before,
.square::after {
  content: "";
  position: absolute;
  inset: 0;
  z-index: -1;
  border-radius: var(--corner);
  background: var(--paint);
}

.square.joins-right::before { right: calc(-100% - var(--gutter)); }

.square.joins-down::after,
.square.joins-right.joins-down.joins-corner::before { bottom: calc(-100% - var(--gutter)); }

.gap {
  margin: 6%;
  border: 1.5px dashed var(--border);
  border-radius: var(--corner);
}

.tile {
  container-type: size;
  position: absolute;
  inset: 6%;
  display: flex;
  flex-direction: column;
  align-items: center;
  gap: 0;
  height: auto;
  min-height: 0;
  padding: 0;
  border: 0;
  border-radius: calc(var(--corner) * 0.7);
  background: color-mix(in srgb, var(--paint) 16%, white);
  color: inherit;
  overflow: hidden;
}

/* A word stays below its group's number and its star, which reach `--covered` into the tile. That leaves
   out the tile's inset of 6.8cqh. The pixel is for a line that the browser rounds upward. */
.tile { --covered: 1px; }
.tile:has(+ .turn, + .star) { --covered: calc(var(--number-top) + var(--number-height) - 6.8cqh + 1px); }
.tile::before, .tile::after { content: ""; flex: 1; }
.tile:not(:has(.picture))::before { min-height: var(--covered); }

/* The picture gives way to a word that needs its room. */
.picture {
  container-type: size;
  flex: 0 1 45cqh;
  width: 100%;
  min-height: var(--covered);
  text-align: center;
}

.picture > span { display: block; font-size: 80cqh; line-height: 1.25; }

/* A word shrinks so that it needn't be broken, but only down to 8px. It goes below that if it has
   over 16 letters, or if its tile is too small for four such lines, which 16 wide letters need. */
.word {
  --usual: min(max(26cqh, 11px), 34cqh);
  --room: calc(100cqh - var(--covered));
  --unbroken: min(1550cqw / var(--width), (var(--room) - var(--caption, 0px)) / var(--lines) / 1.1);
  --least: calc(min(8px, var(--room) / 4) * min(1, 16 / var(--letters)));
  flex: none;
  max-width: 100%;
  font: 700 max(var(--least), min(var(--usual), var(--unbroken))) var(--font-heading);
  line-height: clamp(1em, 2em - 8px, 1.1em); /* The smallest type has no space between its lines. */
  text-align: center;
  white-space: normal;
  overflow-wrap: anywhere;
}

.tied { white-space: nowrap; }

/* The lines get a tenth to spare. tan(atan2(a, b)) is a / b, which not all browsers have for lengths. */
@property --line { syntax: "<length>"; inherits: false; initial-value: 0px; }
@property --tile { syntax: "<length>"; inherits: false; initial-value: 0px; }

.word.condensed {
  --tile: 100cqw;
  --line: max(100cqw, var(--condensed-width) * 1em / 14);
  width: var(--line);
  max-width: none;
  scale: tan(atan2(var(--tile), var(--line))) 1;
}

.picture + .word { --usual: min(max(20cqh, 10px), 30cqh); }

.turn {
  display: inline-grid;
  flex: none;
  place-items: center;
  width: 1.7em;
  height: 1.7em;
  border-radius: 50%;
  background: var(--paint);
  color: var(--ink);
  font-size: 0.8rem;
  font-weight: 700;
  line-height: 1;
}

.square > .turn {
  position: absolute;
  top: var(--number-top);
  left: 2%;
  height: var(--number-height);
  border-radius: 1em;
  font-size: var(--number-type);
  pointer-events: none;
}

.star { display: inline-grid; flex: none; width: 1em; height: 1em; }
.star > svg { width: 100%; height: 100%; fill: currentColor; }

/* Its dark disc stands out on any paint, and from a black-and-white printer. */
.square > .star {
  position: absolute;
  top: var(--number-top);
  right: 6%;
  width: var(--number-height);
  height: var(--number-height);
  border-radius: 50%;
  background: var(--ink);
  color: #ffe27a;
  pointer-events: none;
}

.square > .star > svg { scale: 0.76; }

/* A small square's star is between two rows, so a border shows which word has it. */
.square:has(> .star) > .tile { box-shadow: 0 0 0 1.5px var(--ink); }
