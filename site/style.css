@import "stet/look";

@palette { color: #f2b63c; gray: cool }

html, body { height: 100%; overflow: hidden; }
main { position: fixed; inset: 0; display: flex; flex-direction: column; background: #101a22; }

.attic { position: relative; flex: 1; min-height: 0; }
canvas { position: absolute; inset: 0; width: 100%; height: 100%; touch-action: none; }
.no-gpu { position: absolute; inset: 40% 1rem auto; text-align: center; }
.tool-paper { cursor: copy; }
.tool-rafter { cursor: crosshair; }
.tool-lens { cursor: none; }

canvas:focus-visible { outline-offset: -3px; }
.key-pointer {
  position: absolute; width: 1.2rem; height: 1.2rem; translate: -50% -50%; pointer-events: none;
  border: 3px solid #f2b63c; border-radius: 50%; box-shadow: 0 0 0 2px #101a22;
}

/* The page sets a tag's font size to its width. */
.tag {
  position: absolute; display: grid; place-content: center; width: 1em; height: 1em; pointer-events: none;
  border-radius: 12% 12% 50% 50%; color: #1a1408; background: #f3ecdc; box-shadow: inset 0 0 0 1.5px #101a22;
  user-select: none;
}
.tag span { font-size: 0.7em; font-weight: 700; line-height: 1; }

.hint, .keys {
  position: absolute; left: 50%; translate: -50%; width: max-content; max-width: 94%;
  margin: 0; padding: 0.2rem 0.9rem; border-radius: 1rem; text-align: center; font-size: 0.9rem;
  color: #dfe8ee; background: #0b1218b0; pointer-events: none;
}
.hint { bottom: calc(100% + 3px + 0.5rem); }
.keys { display: none; bottom: 2.6rem; }
canvas:focus-visible ~ .keys { display: block; }

/* It lies over the picture, which keeps its size, and only its button takes the pointer. */
.welcome {
  position: absolute; left: 50%; bottom: 3rem; translate: -50%; width: max-content; max-width: 96%;
  display: flex; gap: 0.75rem; align-items: center; pointer-events: none;
}
.welcome:has(p) {
  padding: 0.45rem 0.5rem 0.45rem 0.9rem; border-radius: 4px; color: #1a1408; background: #f3ecdc;
  box-shadow: 0 3px 10px #0008;
}
.welcome p { margin: 0; font: italic 600 1.05rem/1.2 Georgia, serif; }
.welcome button { flex: none; pointer-events: auto; }
.attic:has(.welcome p) .keys { bottom: 6.4rem; }

/* The bar keeps one height whatever the captions say, so that the picture never shifts. */
.bar { position: relative; display: grid; gap: 0.4rem; padding: 0.5rem 1rem 0.6rem; color: #f3ecdc; border-top: 3px solid #7d5334; }
.captions { display: grid; grid-template-columns: 1fr auto 1fr; gap: 1rem; align-items: center; align-content: center; height: 1.6rem; }
.captions > * { margin: 0; }
h1 { font: italic 600 1.15rem Georgia, serif; white-space: nowrap; }
.story { text-align: center; text-wrap: balance; line-height: 1.15; }
.tally { text-align: end; font-variant-numeric: tabular-nums; white-space: nowrap; }

.buttons { display: flex; flex-wrap: wrap; gap: 0.5rem 1.25rem; align-items: center; justify-content: center; }
.swatches { display: flex; gap: 0.35rem; }

/* Where their row is tight, the switches close up and Shelf drops its word, to save the picture a row. */
.switches {
  --tight: calc(6 * var(--control-height) + 1.75rem); container-type: inline-size;
  display: flex; flex: 1 1 var(--tight); max-width: calc(var(--tight) + 5.2rem); justify-content: space-between;
}
.switches button { flex: 0 1 auto; min-width: 0; }
.switches .to-shelf { min-width: calc(var(--control-height) - 0.3rem); padding-inline: 0.5rem; }
@container (max-width: 17rem) { .to-shelf span { display: none; } }
@media (pointer: coarse) { @container (max-width: 21.5rem) { .to-shelf span { display: none; } } }

.swatch { width: 1.7rem; height: 2.1rem; border-radius: 2px; rotate: -3deg; transition: scale 0.1s; }
.swatch:nth-child(even) { rotate: 3deg; }
.swatch:hover { scale: 1.12; }
.swatch[aria-pressed="true"] { scale: 1.12; box-shadow: 0 0 0 2px #101a22, 0 0 0 4px #f3ecdc; }
.bar button:not(.swatch)[aria-pressed="true"] { color: #1a1408; background: #f2b63c; }
.toasts { --toasts-inset: 1rem 1rem auto auto; }

/* Each attic is a paper label on a plank, in front of the attic's own blue boards. */
dialog.shelf {
  display: flex; flex-direction: column; gap: 0.6rem; margin-top: min(6dvh, 3vw); padding: min(1rem, 2.5vw);
  width: min(36rem, 100vw - 1rem); max-width: none; max-height: calc(100dvh - 2 * min(6dvh, 3vw));
  border: 6px solid #7d5334; border-radius: 4px; color: #f3ecdc;
  background: repeating-linear-gradient(90deg, #1d2b35 0 5.3rem, #131d25 0 5.4rem);
}
.shelf > * { flex: none; margin: 0; }
.shelf header { display: flex; align-items: center; justify-content: space-between; }
.shelf h2 { margin: 0; font: italic 600 1.4rem Georgia, serif; }
.shelf form, .shelf footer { display: flex; flex-flow: row wrap; gap: 0.5rem; }
.shelf form label { flex: 99 1 12rem; }
.shelf form button, .shelf footer button { flex: 1 0 auto; align-self: end; }
.shelf form p { flex: 100%; margin: 0; color: #ffb4a6; }
.shelf button:not(.primary, .ghost) { background: #3b5163; }
.shelf button:not(.primary, .ghost):hover { background: #4a657b; }

/* Only the list scrolls, unless the window is too low to leave it room for a row. */
.shelf ul { flex: 0 1 auto; padding: 0; list-style: none; overflow-y: auto; }
.shelf ul:has(li) { min-height: 4.5rem; }
.shelf li {
  display: flex; gap: 0.3rem; align-items: center; margin: 0.2rem 0 0.6rem; padding: 0 0.2rem 0.2rem;
  border-bottom: 0.45rem solid #7d5334; box-shadow: 0 5px 5px -2px #0009;
}
.shelf li button { flex: none; padding-inline: 0.5rem; }
.shelf .label {
  flex: 1; min-width: 0; padding: 0.2rem 0.5rem; border-left: 0.35rem solid #1fb5ac; border-radius: 2px;
  color: #1a1408; background: #f3ecdc; line-height: 1.25;
}
.shelf li:nth-child(3n + 2) .label { border-color: #f78b32; }
.shelf li:nth-child(3n) .label { border-color: #9163d6; }
.shelf .label > * { display: block; }
.shelf .label small { color: #54492f; }
.shelf .label, dialog.confirm { overflow-wrap: anywhere; }
.shelf .bare { text-align: center; font-style: italic; }

/* Here the hint joins the captions, which are just tall enough for their longest words. */
@media (max-width: 860px) {
  .bar { padding-inline: 0.4rem; }
  .captions { grid-template: "hint hint" 1.2rem "story tally" 2.3rem / 1fr auto; gap: 0 1rem; height: auto; }
  .captions h1 { display: none; }
  .hint {
    grid-area: hint; position: static; translate: none; width: auto; max-width: none; padding: 0;
    font-size: inherit; line-height: 1.15; color: #f2d08a; background: none;
  }
  .story { grid-area: story; }
  .tally { grid-area: tally; line-height: 1.15; }
  .keys, .welcome { bottom: 0.5rem; }
  .attic:has(.welcome p) .keys { bottom: 4.4rem; }
}

@media (max-width: 640px) {
  .captions { grid-template: "hint" 1.2rem "story" 2.3rem "tally" 1.1rem / 1fr; }
  .tally { text-align: center; }
}

@media (max-width: 480px) {
  .captions { grid-template-rows: none; height: 5.3rem; align-content: space-around; }
}

@media (max-width: 380px) {
  .captions { height: 6.3rem; }
}
