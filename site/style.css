@import "stet/look";
@import "./styles/scenery.css";
@import "./styles/ribbon.css";
@import "./styles/dancers.css";
@import "./styles/card.css";
@import "./styles/arranging.css";

@palette { color: #ff9c8a }

:root {
  --night: #10282d;
  --cream: #fbf3e2;
  --dim: #a9c6c2;
  --neon: #ff9c8a;
  --font-heading: "Iowan Old Style", "Palatino Linotype", Palatino, Georgia, "Liberation Serif", serif;
}

body { background: var(--night) }

/* The floor is as large as it can be while it fits in the window. */
.launderette {
  display: grid;
  grid-template:
    "header header"
    "stage card"
    "caption inks" / minmax(0, max(30rem, (100dvh - 10rem) * 1.5)) 17rem;
  place-content: center;
  gap: 0.9rem 1.1rem;
  min-height: 100dvh;
  padding: 0.9rem 1.25rem;
  background: radial-gradient(at 35% 0, #1b4147, var(--night) 70%);
  color: var(--cream);
}

.launderette > header { grid-area: header; container-type: inline-size; display: flex; flex-wrap: wrap; align-items: center; gap: 0.6rem 1rem }
/* This gives way to the buttons, since a second row of them would push the floor out of the window. */
.launderette > header p { flex: 1 1 7.5rem; margin: 0; color: var(--dim); line-height: 1.2 }
@container (56rem <= width < 66rem) { .launderette > header p { display: none } }
h1 { margin: 0; font: italic 600 2rem/1.1 var(--font-heading) }

.tools { display: flex; flex-wrap: wrap; gap: 0.25rem; margin-inline-start: auto }
.tools .show { min-width: 6.6rem }
.tools .ghost { color: var(--cream) }
.tools .ghost:is(:hover:enabled, [aria-pressed="true"]) { background: #ffffff1f }
.tools .arrange { min-width: 6.2rem }
.tools .ghost.done:enabled { background: var(--cream); color: var(--night) }

.stage {
  grid-area: stage;
  align-self: start;
  position: relative;
  aspect-ratio: 3 / 2;
  overflow: hidden;
  border-radius: 14px;
  box-shadow: 0 0 0 1px #ffffff1c;
}
.stage > svg { position: absolute; inset: 0; width: 100%; height: 100%; will-change: transform }
#floor { touch-action: none; user-select: none; cursor: crosshair }
#floor { outline: none; border-radius: inherit }
#floor:focus-visible { outline: 3px solid var(--neon); outline-offset: -3px }

#key-help {
  position: absolute;
  inset: auto 0 0.7rem;
  width: fit-content;
  margin: auto;
  padding: 0.3rem 0.9rem;
  border-radius: 1rem;
  background: var(--night);
  opacity: 0;
  pointer-events: none;
}
#floor:focus-visible + #key-help, #handles:has(:focus-visible) + #key-help, .stage:has(~ #storeroom .stored:focus-visible) > #key-help { opacity: 0.9 }

#notice { position: absolute; inset: 0 0 auto; display: grid; min-height: 9%; pointer-events: none }
#notice p { display: grid; place-content: center; margin: 0; padding: 0.25rem 0.7rem; border-radius: 0; text-align: center }

#caption { grid-area: caption; align-self: center; margin: 0; font: italic 1.3rem/1.25 var(--font-heading); text-align: center }
#caption > :empty { position: absolute }

.inkwell { grid-area: inks; display: flex; flex-flow: row; justify-content: center; gap: 0; margin: 0; padding: 0; border: 0 }
.inkwell label { display: flex; flex-direction: column; align-items: center; gap: 0.3rem; width: 4.2rem; font-size: 0.78rem; color: var(--dim); cursor: pointer }
.inkwell label:has(:checked) { color: var(--cream) }
.inkwell input {
  appearance: none;
  width: 1.8rem;
  height: 1.8rem;
  margin: 0;
  border: 5px solid var(--paper);
  border-radius: 50%;
  background: conic-gradient(var(--first) 33%, var(--second) 0 67%, var(--third) 0);
  box-shadow: 0 0 0 1px #ffffff40;
  cursor: inherit;
}
.inkwell input::before { content: none }
.inkwell input:checked { box-shadow: 0 0 0 2px var(--night), 0 0 0 4px var(--neon) }

.sideways { display: none; grid-area: hint; margin: 0; color: var(--dim); text-align: center }

@media (max-width: 56rem), (orientation: portrait) {
  .launderette {
    grid-template: "header" "stage" "caption" "inks" "hint" "card" / minmax(0, calc((100svh - 1rem) * 1.5));
    align-content: start;
    gap: 0.7rem;
    padding-inline: 0.5rem;
  }
  .launderette.arranging { grid-template-areas: "header" "stage" "caption" "card" "inks" "hint" }

  h1 { font-size: 1.6rem }

  /* Room for two lines stops the page from jumping as the caption changes. */
  #caption { display: grid; align-items: center; min-height: 2lh; font-size: 1.1rem; text-wrap: balance }
}

/* A phone that's held upright. */
@media (max-width: 30rem) {
  .launderette > header { justify-content: center }
  .launderette > header p { display: none }
  .tools { flex: 1 0 100%; justify-content: space-between; gap: 0.2rem 0 }
  .tools button:not(.icon) { padding-inline: 0.4rem }
  .tools > :nth-child(-n + 3) { width: 32% }
  .tools > :nth-child(n + 4) { width: 13% }
  .tools > :nth-child(n + 6) { width: 24% }
  .sideways { display: block }
  #notice { font-size: 0.78rem; line-height: 1.2 }
}

/* A phone on its side gives the floor the whole height, and scrolls to the card. */
@media (max-height: 30rem) and (min-width: 36rem) {
  .launderette {
    grid-template:
      "stage header"
      "stage caption" 1fr
      "stage inks"
      "card card" / minmax(0, calc((100svh - 1rem) * 1.5)) 15rem;
    padding: 0.5rem;
  }
  .launderette.arranging { grid-template-areas: "stage header" "stage caption" "stage card" "inks inks" }

  .launderette > header, .tools { justify-content: center }
  .tools > :nth-child(-n + 3) { width: 45% }
  .tools > :nth-child(n + 6) { width: 32%; padding-inline: 0.2rem }
  h1 { font-size: 1.6rem }
}
