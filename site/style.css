@import "stet/look";
@palette { color: #f2b552 }

:root {
  --font-story: "Iowan Old Style", "Palatino Linotype", Palatino, Georgia, serif;
  --chalk: #fbf1e2;
  --hairline: rgb(255 255 255 / 0.16);
  --smoked-glass: rgb(17 12 34 / 0.86);
}

html, body { margin: 0; height: 100%; overflow: hidden; color: var(--chalk); background: #1a1433; }
canvas { position: fixed; inset: 0; width: 100%; height: 100%; touch-action: none; cursor: crosshair; }
p { margin: 0; }
.apology { position: fixed; margin: 2rem; }

.version { font-family: var(--font-story); quotes: none; }
.version mark { padding: 0; color: white; background: none; font-weight: 700; }

.narration {
  position: fixed; top: 1rem; left: 1rem; max-width: min(31rem, 100vw - 2rem);
  display: grid; gap: 0.4rem; padding: 0.8rem 1rem; border-radius: 0.8rem;
  font: 1rem/1.35 var(--font-story); pointer-events: none;
}
.narration.on-right { left: auto; right: 1rem; }
.narration.docked {
  display: flex; flex-direction: column; width: var(--panel-width); max-height: var(--panel-height);
}
.narration:has(.small) { background: var(--smoked-glass); }
.narration h1 { font: italic 400 clamp(2rem, 3.6vw, 3.4rem)/1.05 var(--font-story); }
.narration h1:not(.small) span { display: block; }
.narration h1.small { font-size: 0.9rem; opacity: 0.7; }
.narration [role=status] { font-size: 1.15rem; }

.controls {
  position: fixed; bottom: 1rem; left: 50%; translate: -50%; width: max-content; max-width: calc(100vw - 2rem);
  display: flex; flex-wrap: wrap; gap: 0.5rem; align-items: center; justify-content: center;
  padding: 0.5rem; border-radius: 0.8rem; background: var(--smoked-glass);
}
.controls input { width: clamp(7rem, 22vw, 20rem); }
.tally { display: grid; width: 10rem; font-size: 0.75rem; line-height: 1.3; font-variant-numeric: tabular-nums; }

/* On a narrow screen the zoom buttons stand above the controls, and beside a docked narration.
   src/sharing.stet has the controls' heights and the narration's width too, so change both files together. */
.zoom-corner {
  --above-one-line-of-controls: 4.5rem;
  --above-two-lines-of-controls: 7.2rem;
  position: fixed; right: 0.5rem; bottom: 0.5rem;
}
@media (max-width: 66rem) {
  .zoom-corner { bottom: var(--above-two-lines-of-controls); }
  main:has(.composer) .zoom-corner { display: none; }
}
/* A touch screen's two lines of controls are taller. */
@media (max-width: 66rem) and (orientation: portrait) and (pointer: coarse) {
  .zoom-corner { --above-two-lines-of-controls: 8rem; }
}
@media (max-width: 66rem) and (orientation: landscape) {
  main:has(.docked) .zoom-corner { bottom: var(--above-one-line-of-controls); }
  main:has(.docked.on-right) .zoom-corner { right: calc(40vw + 0.5rem); }
}

.bubble {
  position: fixed; z-index: 2; display: grid; gap: 0.25rem; width: max-content; padding: 0.5rem 0.75rem;
  border: 1px solid rgb(255 255 255 / 0.25); border-radius: 0.7rem;
  font: 1.05rem/1.25 var(--font-story); text-align: center; color: var(--chalk); background: rgb(17 12 34 / 0.94);
  pointer-events: none;
}
.bubble.left-out { visibility: hidden; }
.bubble > * { max-width: 16rem; }
.bubble small, .bubble .hint { font: 0.72rem/1.3 var(--font-sans); color: inherit; opacity: 0.75; }

/* A tail passes under any words that are in its way. */
.narration, .controls { z-index: 1; }
.tail {
  position: fixed; translate: -50%; transform-origin: top; pointer-events: none;
  border: solid transparent; border-width: 0 10px; border-top-color: rgb(17 12 34 / 0.94);
  filter: drop-shadow(0 0 1px rgb(255 255 255 / 0.7));
}

.lineage { display: flex; flex-direction: column; gap: 0.35rem; min-height: 0; font-size: 0.92rem; pointer-events: auto; }
.narration:not(.docked) .lineage { max-height: 30vh; }
.lineage dl { display: grid; grid-template-columns: auto 1fr; gap: 0.2rem 0.6rem; align-items: baseline; margin: 0; }
.lineage .mishearings { padding-top: 0.35rem; border-top: 1px solid var(--hairline); overflow-y: auto; scrollbar-width: thin; }
.lineage dt { min-width: 1.7rem; margin: 0; font: 0.7rem var(--font-sans); text-align: end; color: inherit; opacity: 0.7; }
.lineage dd { margin: 0; }

.narration button {
  --ring: var(--chalk); height: 1.9rem; min-height: 0; border: 1px solid var(--hairline);
  font-family: var(--font-sans); color: var(--chalk); background: rgb(255 255 255 / 0.07); pointer-events: auto;
}
.narration button:hover { background: rgb(255 255 255 / 0.15); }
#tree-button { position: absolute; top: 0.5rem; right: 0.5rem; }

.narration:has(.family) { padding-bottom: 0.5rem; background: rgb(17 12 34 / 0.97); pointer-events: auto; }
.family { display: flex; flex-direction: column; min-height: 0; margin: 0 -0.5rem; outline: none; }
.family > p { padding: 1rem; border-top: 1px solid var(--hairline); font-style: italic; text-align: center; }
.family > header {
  display: flex; gap: 0.5rem; align-items: center; padding: 0 0.5rem 0.4rem; border-bottom: 1px solid var(--hairline);
}
.family small, .counts { margin-left: auto; font: 0.72rem var(--font-sans); color: #b9aecb; }
.family b { font-weight: 600; color: var(--chalk); }
.counts { flex: none; min-width: 4.6rem; text-align: end; font-variant-numeric: tabular-nums; }

/* On a small screen the tree needs the title's line. */
@media (max-width: 32rem), (max-height: 32rem) {
  .narration:has(.family) { padding-top: 0.4rem; }
  .narration:has(.family) h1 { position: absolute; clip-path: inset(50%); }
  .narration:has(.family) [role=status] {
    display: flex; flex: none; align-items: center; min-height: 2.1rem; padding-right: 5rem; font-size: 0.85rem; line-height: 1.2;
  }
  .family .version { font-size: 0.85rem; }
}

/* Each branch is a little window on a trunk, and its children hang from the chosen one. */
.family .tree { padding-top: 0.25rem; scroll-padding-bottom: 4rem; scrollbar-width: thin; outline: none; }
.family .tree .tree-row {
  --indent: 0rem;
  position: relative; height: auto; padding: 0.35rem 0.5rem 0.5rem calc(1.75rem + var(--indent));
  border-radius: 0.5rem; outline: none; background: none; cursor: pointer;
}
.family .tree .tree-row.child { --indent: 1rem; }
.family .tree .tree-row:hover { background: rgb(255 255 255 / 0.07); }
.family .tree .tree-row[aria-selected=true] { background: color-mix(in srgb, currentColor 17%, transparent); }
.family .tree:focus-visible .tree-row.is-current { outline: 1.5px solid var(--chalk); outline-offset: -1.5px; }
.family .tree-arrow, .family .tree-buttons { display: none; }
.family .tree-text {
  position: relative; display: flex; flex: 1; gap: 0.6rem; align-items: baseline; overflow: visible;
  font-size: 0.92rem; line-height: 1.2; white-space: normal;
}

/* The trunk, and the twig to a child. */
.family .tree-row::before { content: ""; position: absolute; top: 0; bottom: 0; left: 0.85rem; border-left: 1px solid #6a5d88; }
.family .tree-row[aria-level="1"]::before { top: 0.9rem; }
.family .tree-row.last::before { bottom: calc(100% - 0.9rem); }
.family .tree-row.child::after { content: ""; position: absolute; top: 0.9rem; left: 0.85rem; width: 0.7rem; border-top: 1px solid #6a5d88; }

/* The window, which is dark if no home has the branch any longer. */
.family .tree-text::before {
  content: ""; position: absolute; top: 0.12rem; left: -1.2rem; width: 0.66rem; height: 0.86rem; box-sizing: border-box;
  border: 1px solid; border-radius: 0.33rem 0.33rem 1px 1px; background: currentColor; box-shadow: 0 0 0.5rem;
}
.family .forgotten .tree-text::before { background: #110c22; box-shadow: none; }

/* Its family's share of all the homes that have heard. */
.family .tree-text::after {
  content: ""; position: absolute; bottom: -0.25rem; left: 0; width: var(--share); border-top: 2px solid; opacity: 0.45;
}

.pin {
  position: fixed; z-index: 1; translate: -50% -50%; aspect-ratio: 1; border: 1px solid #110c22; border-radius: 50%;
  font: 700 11px/18px var(--font-sans); text-align: center; color: #110c22; pointer-events: none;
}

/* A line from a dot on the window, which passes under any pins that are in its way. */
.leader, .leader::before { background: currentColor; box-shadow: 0 0 0 1px #110c22; pointer-events: none; }
.leader { position: fixed; height: 2px; margin-top: -1px; transform-origin: left; }
.leader::before { content: ""; position: absolute; top: -1.5px; left: -2.5px; width: 5px; height: 5px; border-radius: 50%; }

.composer { display: grid; gap: 0.7rem; max-width: none; margin: 0; padding: 0.4rem; }
.composer p, .composer footer { display: flex; flex-wrap: wrap; gap: 0.4rem; align-items: center; justify-content: center; margin: 0; }
.composer p, .composer select { font: 1.15rem var(--font-story); }
.composer select { width: auto; field-sizing: content; }
