@import "stet/look";
@palette { color: #f5b061; gray: cool }

html, body { margin: 0; height: 100%; overflow: hidden; background: #141c30; }
canvas { position: fixed; inset: 0; width: 100%; height: 100%; touch-action: none; }
.alert { position: fixed; top: 45%; left: 50%; translate: -50%; }

.glass { background: rgb(15 20 38 / 0.82); backdrop-filter: blur(10px); border-radius: 1rem; box-shadow: 0 4px 24px rgb(5 8 20 / 0.35); }

footer { position: fixed; inset: auto 0.5rem 1rem; display: grid; justify-items: center; gap: 0.5rem; pointer-events: none; }
.hint { margin: 0; padding: 0.15rem 0.8rem; border-radius: 1rem; font-size: 0.85rem; text-align: center; background: rgb(15 20 38 / 0.65); }
.tools { display: flex; gap: 0.15rem; padding: 0.35rem; pointer-events: auto; }
.tools button { border-radius: 0.7rem; }
.tools button[aria-pressed=true] { color: #2a1706; background: #ffc878; }

header { position: fixed; top: 1rem; left: 1rem; padding: 0.6rem 1rem 0.7rem; pointer-events: none; }
h1, h2 { margin: 0; font: italic 500 1.35rem/1.4 Georgia, "Times New Roman", serif; color: #ffe6bd; }
ul { display: flex; gap: 0.9rem; margin: 0; padding: 0; list-style: none; font-size: 0.8rem; color: #b9c2d9; white-space: nowrap; }
li { margin: 0; }
b { font-weight: 600; font-variant-numeric: tabular-nums; color: white; }

aside { position: fixed; top: 1rem; right: 1rem; display: grid; gap: 0.4rem; width: 21rem; padding: 0.8rem 1rem; }
.who { display: flex; align-items: center; gap: 0.3rem; }
.who h2 { flex: 1; margin-left: 0.4rem; }
.voice { width: 2.4rem; stroke-width: 1.1; stroke-linecap: round; }
.guided .voice { width: 3rem; }
.doing { margin: 0.1rem 0; font-size: 0.85rem; }
.result { margin: 0; font-size: 0.8rem; color: #b9c2d9; }
.result b { display: inline-block; color: #ffd24d; }
.result span { white-space: nowrap; }
.milk { display: grid; grid-template-columns: 4.5rem 1fr 4.2rem; align-items: center; font-size: 0.8rem; color: #b9c2d9; }
.milk div { height: 0.45rem; border-radius: 1rem; background: rgb(255 255 255 / 0.12); }
.milk div div { background: #fff1d6; }
.milk b { text-align: right; }
.legend { margin-top: 0.25rem; }
.legend li { display: flex; align-items: center; gap: 0.3rem; }
.legend .own { color: #ffd24d; }

/* The page gives an arrow its place, its size in pixels and its color. */
.arrow { position: fixed; display: grid; place-content: center; justify-items: center; gap: 1px; min-width: 0; min-height: 0; padding: 0; border: 2px solid; border-radius: 14px; font-size: 12px; font-weight: 600; line-height: 1; font-variant-numeric: tabular-nums; white-space: nowrap; background: rgb(15 20 38 / 0.9); user-select: none; }
.arrow svg { width: 24px; height: 24px; stroke-width: 3; }

dialog { width: 44rem; background: #171d33; }
dialog h2 { outline: none; }
dialog p { margin-top: 0; color: #dfe4f2; }

/* On a phone, the card takes the title's place. */
@media (max-width: 48rem) {
  header, aside { inset: 0.5rem 0.5rem auto; width: auto; }
  main:has(aside) header { display: none; }
  ul { flex-wrap: wrap; gap: 0 0.7rem; }
  .tools button:not(.icon) { padding-inline: 0.5rem; }
}

/* On an upright phone, the four tools fit in a row only without their icons. */
@media (max-width: 28rem) {
  .tools button:not(.icon) { padding-inline: 0.3rem; }
  .tools button:not(.icon) svg { display: none; }
}

/* In a short window, such as a sideways phone's, a smaller card has the right side to itself. The
   camera frames the family to its left, above the hint. */
@media (max-height: 32rem) and (orientation: landscape) {
  aside { inset: 0.5rem 0.5rem auto auto; box-sizing: border-box; width: 15rem; gap: 0.15rem; padding: 0.4rem 0.6rem; }
  main:has(aside) header { display: none; }
  main:has(aside) footer { inset: auto 16rem 0.5rem 0.5rem; gap: 0.3rem; }
  main:has(aside) .tools { flex-wrap: wrap; justify-content: center; }
  .who { gap: 0; }
  .who h2 { font-size: 1.1rem; }
  .voice { width: 1.7rem; }
  .doing { min-height: 2lh; line-height: 1.3; }
  .legend { flex-wrap: wrap; gap: 0 0.7rem; margin-top: 0; }

  /* A guided mother's call has to be read, and her result has to fit, in a card that's no larger. */
  .guided .voice { flex: none; width: 2.25rem; }
  .guided .who button:not(.icon) { padding-inline: 0.3rem; }
  aside:has(.result) { gap: 0.05rem; }
  aside:has(.result) :is(.doing, .result, .milk, .legend) { margin: 0; font-size: 0.75rem; line-height: 1.2; }
}

/* On the smallest of those, the tools fit beside the card only without their icons. */
@media (max-height: 32rem) and (orientation: landscape) and (max-width: 43rem) {
  main:has(aside) .tools button:not(.icon) { padding-inline: 0.3rem; }
  main:has(aside) .tools button:not(.icon) svg { display: none; }
}
