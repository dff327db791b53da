/* The page around the board. */
:root {
  --radius: 10px;
  --font-heading: ui-rounded, "Nunito", "Varela Round", var(--font-sans);
  --desk: light-dark(#faf6ee, #0f0e0d);
  --note: light-dark(#fff4d6, #3a3016);
  --good: light-dark(#17703a, #7fd69a);
  --ink: #27303f;
}

html,
body { background: var(--desk); }

.app {
  max-width: 1500px;
  margin-inline: auto;
  padding: 0 clamp(12px, 2vw, 28px) 32px;
}

.masthead {
  display: flex;
  flex-wrap: wrap;
  align-items: center;
  gap: 8px 24px;
  padding-block: 14px;
}

.masthead hgroup {
  display: grid;
  flex: 1;
  grid-template-columns: 36px auto;
  align-items: center;
  gap: 0 12px;
  margin: 0;
}

.masthead img { grid-row: span 2; }
.masthead h1 { margin: 0; font-size: 1.15rem; line-height: 1.2; }
.masthead p { margin: 0; font-size: 0.85rem; }

.masthead [role="tablist"] {
  gap: 2px;
  padding: 3px;
  border: 1px solid var(--border);
  border-radius: 999px;
  background: var(--card);
  box-shadow: none;
}

.masthead [role="tab"] {
  margin: 0;
  padding: 6px 20px;
  border: 0;
  border-radius: 999px;
  box-shadow: none;
  font-weight: 600;
}

.masthead [role="tab"][aria-selected="true"] {
  background: var(--primary);
  color: var(--primary-foreground);
}

.tools { display: flex; flex: 1; justify-content: end; gap: 2px; }

.plan-menu { display: grid; gap: 8px; }
.plan-menu button { width: 100%; }

.app > .alert { margin-bottom: 12px; }

.panel {
  display: grid;
  grid-template-columns: minmax(0, 1fr);
  gap: 12px;
  padding: clamp(10px, 1.4vw, 18px);
  border: 1px solid var(--border);
  border-radius: 18px;
  background: var(--card);
}

.panel > header { display: flex; flex-wrap: wrap; align-items: center; gap: 6px; }
.panel > header > :first-child { margin-inline-end: auto; }
[role="tabpanel"] { display: grid; grid-template-columns: minmax(0, 1fr); gap: 12px; padding: 0; }

.panel h2 { margin: 0; font-size: 1.05rem; }

/* It hangs from the top, so that the text box stays still as the preview below it changes. */
.wide-dialog {
  margin-top: 4vh;
  max-height: 92vh;
  --board-height: 34vh;
  width: min(820px, 100vw - 24px);
  max-width: none;
}

.wide-dialog form { grid-template-columns: minmax(0, 1fr); max-width: none; }
.wide-dialog textarea { min-height: 9lh; max-height: 40vh; width: 100%; }

/* A notice may have to name every word on the board. */
.toast { max-height: 40vh; overflow-y: auto; align-items: safe center; }

.question { width: min(580px, 100vw - 24px); max-width: none; overflow-wrap: anywhere; }

@media (max-width: 900px) {
  .masthead { column-gap: 4px; }
  .masthead hgroup { flex-basis: 100%; }
}

/* On a phone the tools are just their icons, so that they share a row with the tabs. */
@media (max-width: 560px) {
  .masthead [role="tab"] { padding-inline: 15px; }
  .tools > button { gap: 0; padding-inline: 11px; font-size: 0; }
  .tools > button > svg { width: 18px; height: 18px; }
}
