@import "stet/look";
@palette { color: #27468c; gray: warm }

:root {
  --font-sans: "Iowan Old Style", "Palatino Linotype", Palatino, Georgia, "Liberation Serif", serif;
  --font-heading: var(--font-sans);
  --radius: 3px;
  --paper: #f8f0dc;
  --ink: #38220f;
  --faded-ink: #74593c;
  --red-ink: #b42610;
  --blue-ink: #27468c;
  --navy: #132a3d;
}

body { margin: 0; background: var(--navy); font-size: 15px; line-height: 1.35; }
main.light {
  display: flex;
  flex-direction: column;
  gap: 12px;
  padding-bottom: 16px;
  background: none;
}
h1, h2, p { margin: 0; }

/* In a narrow window, the papers lie below the bowl, which leaves room for the top of the first. */
.map {
  position: relative;
  order: -3;
  height: min(100vw, 76svh, 100svh - 120px);
  overflow: hidden;
  background: var(--navy);
}
.map canvas {
  position: absolute;
  width: 100%;
  height: 100%;
  touch-action: none;
  cursor: crosshair;
}
.map .unready { visibility: hidden; }
.zoom { position: absolute; right: 0; bottom: 0; }
.place {
  position: absolute;
  translate: -50% -50%;
  padding: 1px 9px;
  font-size: clamp(9px, 1.45vmin, 14px);
  font-variant: small-caps;
  letter-spacing: 0.05em;
  white-space: nowrap;
  color: var(--ink);
  background: #f8f0dce6;
  clip-path: polygon(0 0, 100% 0, calc(100% - 5px) 50%, 100% 100%, 0 100%, 5px 50%);
  pointer-events: none;
}
.place.water {
  font-variant: normal;
  font-style: italic;
  color: var(--paper);
  background: #27468ce0;
}
.pin {
  position: absolute;
  width: 22px;
  height: 22px;
  translate: -50% -50%;
  border: 3px solid var(--blue-ink);
  border-radius: 50%;
  box-shadow: 0 0 0 2px var(--paper);
  pointer-events: none;
}
.paper.keys {
  display: none;
  position: fixed;
  z-index: 1;
  inset: auto 0 2px;
  width: min(90%, 24em);
  margin-inline: auto;
  padding-block: 2px;
  font-size: 13px;
  pointer-events: none;
}
.map:has(canvas:focus-visible) ~ .keys { display: block; }
.notice { position: absolute; top: 50%; left: 50%; translate: -50% -50%; }
.restoring { white-space: nowrap; font-variant-numeric: tabular-nums; }

.papers { display: contents; }
.papers > * { width: min(100% - 28px, 34rem); margin-inline: auto; }
.paper {
  padding: 12px 14px;
  border-radius: 2px;
  color: var(--ink);
  background: var(--paper);
  box-shadow: 2px 5px 12px #0008;
}
.paper h2, .paper label {
  font-size: 12px;
  font-weight: bold;
  letter-spacing: 0.1em;
  text-transform: uppercase;
  color: var(--faded-ink);
}
.paper h2 { margin-bottom: 6px; }

header.paper { padding-block: 8px; color: var(--paper); background: var(--navy); }
header h1 {
  margin-bottom: 6px;
  font-size: 28px;
  font-style: italic;
  font-weight: normal;
  line-height: 1;
}

.letter { rotate: -1deg; }
.letter p {
  min-height: 112px;
  font-size: 18px;
  font-style: italic;
  line-height: 28px;
  background: linear-gradient(#0000 22px, #27468c26 22px 23px, #0000 23px) 0 0 / 100% 28px;
}
del, ins, mark { color: var(--red-ink); font-weight: bold; background: none; }
ins { position: relative; top: -0.4em; font-size: 0.85em; text-decoration: none; }
mark { padding: 0 1px; border: 1px solid; border-radius: 50%; }
.let-be { text-decoration: underline dotted; }

.yours { order: -1; flex: none; }
.words {
  position: relative;
  max-height: clamp(56px, round(down, 18svh, 28px), 280px);
  overflow-y: auto;
  overflow-anchor: none;
  font-size: 18px;
  font-style: italic;
  line-height: 28px;
  overflow-wrap: anywhere;
  color: var(--blue-ink);
}
.words .word { max-width: 100%; font: inherit; color: inherit; }
.word:hover, .word[aria-current="true"] { background: #27468c22; }
.word:focus-visible { outline-offset: -2px; }
.words .waiting { color: #6e6e6e; }

/* The signs lie in the margins, so they cover no word, and move nothing as they come and go. */
.scroller { position: relative; margin-bottom: 16px; }
.paper .more { position: absolute; right: 0; line-height: 14px; color: var(--red-ink); }
.more.above { bottom: calc(100% + 6px); }
.more.below { top: 100%; }
.more::after {
  content: "";
  display: inline-block;
  width: 10px;
  height: 7px;
  margin-left: 4px;
  background: currentcolor;
  clip-path: polygon(0 0, 100% 0, 50% 100%);
}
.more.above::after { rotate: 180deg; }

.tally { font-size: 13px; color: var(--faded-ink); }
.take-back { width: 100%; margin-top: 6px; color: var(--ink); background: #e7dabb; }
.take-back:hover { color: var(--red-ink); }
.yours .note:not(.sr-only) { max-height: 5.4em; margin-top: 6px; overflow-y: auto; }
.note, .traced q { font-style: italic; overflow-wrap: anywhere; }
.traced { margin-bottom: 8px; padding-bottom: 8px; border-bottom: 1px solid #74593c55; }
.traced q { font-size: 18px; color: var(--blue-ink); quotes: none; }
.traced button { display: block; margin-top: 2px; text-align: left; }
.traced [aria-pressed="true"] { font-weight: bold; text-decoration: none; }

.faults { rotate: 0.6deg; }
.faults ul { margin: 0; padding: 0; list-style: none; }
.faults li { margin: 0; }
.faults .new { color: var(--red-ink); }
.faults .new::after { content: " (new)"; }
.faults .cured { color: var(--faded-ink); }

.guest { order: -1; gap: 6px; }
.guest input { font-size: 17px; font-weight: normal; letter-spacing: 0; color: var(--blue-ink); }
.guest p { min-height: 2.7em; font-style: italic; overflow-wrap: anywhere; }
.guest [role="alert"] { color: var(--red-ink); }

/* A remark quotes its word, which may be a thousand letters long. */
.guest [role="status"] { max-height: 8.1em; overflow-y: auto; }

.gazetteer { rotate: 0.8deg; }
.gazetteer button {
  display: block;
  width: 100%;
  padding: 3px 0;
  text-align: left;
  line-height: 1.2;
}
.gazetteer button:hover { color: var(--red-ink); }
.gazetteer span { display: block; font-size: 16px; font-variant: small-caps; }
.gazetteer .totals { margin-top: 8px; padding-top: 8px; border-top: 1px solid #74593c55; }
.gazetteer .hint, .paper small { font-size: 13px; font-style: italic; color: var(--faded-ink); }

.sounding { order: -2; }
.sounding h3 { margin: 8px 0 0; font-size: 15px; font-style: italic; color: var(--faded-ink); }
.sounding ol { margin: 6px 0; padding: 0; list-style: none; }
.sounding b { color: var(--red-ink); }

.stove {
  order: -1;
  display: flex;
  flex-wrap: wrap;
  align-items: baseline;
  justify-content: space-between;
  gap: 6px;
}
.stove .segmented { display: flex; width: 100%; background: #e7dabb; }
.stove .segmented button { flex: 1; }
.stove p { width: 100%; }

dialog { color: var(--ink); background: var(--paper); }

/* In a wide one, they lie on the cloth beside the bowl, which is as large as they leave room for. */
@media (min-aspect-ratio: 3 / 2) and (min-width: 900px) {
  main { --column: clamp(240px, 50vw - 47vh, 350px); }
  .map { position: fixed; inset: 0; height: auto; }
  .papers > * { width: 100%; }
  .papers {
    display: flex;
    flex-direction: column;
    gap: 14px;
    position: fixed;
    inset-block: 0;
    width: var(--column);
    padding: 16px;
    overflow-y: auto;
  }
  .zoom { right: var(--column); }
  .paper.keys { inset: auto 16px 138px auto; width: calc(var(--column) - 32px); }
  .papers.left { left: 0; }
  .papers.right { right: 0; scroll-padding-bottom: 138px; }
  .yours { order: -3; }
  .guest, .stove { position: sticky; bottom: 0; order: 0; margin-top: auto; }
}

/* The pointer passes between the papers, so a long one has to scroll by itself. In a lower window
   they fill their columns, which need the pointer for their scroll bars. */
@media (min-aspect-ratio: 3 / 2) and (min-width: 900px) and (min-height: 560px) {
  .papers { pointer-events: none; }
  .papers > * { pointer-events: auto; }
  .faults, .gazetteer, .sounding { min-height: 6em; overflow-y: auto; }
}
