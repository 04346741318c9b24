#handles { touch-action: none; user-select: none }

.handle { fill: transparent; stroke: var(--leader); stroke-width: 22; stroke-dasharray: 70 60; outline: none; cursor: grab }
.handle:is(:hover, .chosen) { stroke-dasharray: none }
.handle:focus-visible { stroke-width: 60; stroke-dasharray: none }
.handle[aria-pressed="true"] { fill: var(--paper); fill-opacity: 0.75; stroke-width: 14; stroke-dasharray: 70 60 }

/* The back wall is the one place where this can't hide a loose piece. */
.arranging #key-help { inset: 0.3rem 0 auto; font-size: min(1em, 3vw); text-align: center }

#carried { --verdict: #1f7d5c; cursor: grabbing }
#carried.refused, #stripes { --verdict: #c8323e }
#carried.leaving > :not(.mark) { opacity: 0.3 }
#stripes rect { fill: var(--verdict); opacity: 0.6 }
.verdict { fill: transparent; stroke: var(--verdict); stroke-width: 40 }
.refused .verdict { fill: url(#stripes) }
.mark circle { fill: var(--verdict); stroke: #fffdf7; stroke-width: 24 }
.mark path { fill: none; stroke: #fffdf7; stroke-width: 48; stroke-linecap: round; stroke-linejoin: round }

#storeroom { gap: 0.5rem; user-select: none }
#storeroom.receiving { box-shadow: 0 0 0 4px var(--neon) }
#storeroom ul { display: grid; flex: 1; grid-template-columns: 1fr 1fr; gap: 0.4rem; margin: 0; padding: 0 }
#storeroom li { display: grid; margin: 0 }
#storeroom li:first-child { grid-column: span 2 }

.bay {
  display: flex;
  flex-direction: column;
  align-items: center;
  justify-content: center;
  gap: 0.2rem;
  padding: 0.2rem;
  border: 2px dashed #1d3a3f33;
  border-radius: 10px;
  line-height: 1.1;
  text-align: center;
}
.bay svg { width: 100%; max-width: min(6.5rem, 13vh) }
.bay .drum { animation: none }
.bay:is(:not(.stored), [aria-pressed="true"]) svg { filter: grayscale(1); opacity: 0.22 }
.stored { border: 2px solid #5fa79c; background: white; cursor: grab; touch-action: none }

#storeroom footer { display: grid; grid-template-columns: 1fr 1fr; gap: 0.4rem }
#chosen { grid-column: 1 / -1; font: 600 1.1rem var(--font-heading); text-align: center }
#storeroom .usual { grid-column: 1 / -1; margin-top: 0.4rem }
#storeroom button { padding-inline: 0.3rem; box-shadow: 0 0 0 1px #1d3a3f33; background: white; color: inherit }
#storeroom button:hover:enabled { background: #d2f0e6 }
#storeroom :focus-visible { outline: 3px solid #1d3a3f }

/* Below the floor, or on a phone, the storeroom is one shelf. */
@media (max-width: 56rem), (orientation: portrait), (max-height: 30rem) {
  #storeroom ul { grid-template-columns: repeat(5, minmax(0, 1fr)); gap: 0.25rem }
  #storeroom .bay small { font-size: 0.7rem }
  #storeroom footer { grid-template-columns: repeat(3, auto) }
  #storeroom :is(li:first-child, .usual) { grid-column: auto; margin: 0 }
  #chosen { grid-column: span 2 }
  #storeroom button { grid-row: 2 }
}

/* A phone on its side has just enough room for it beside the floor. */
@media (max-height: 30rem) and (min-width: 36rem) {
  .arranging > header p, #storeroom button svg { display: none }
  .launderette #storeroom header { margin-block: 0; padding: 0; border: 0 }
  .launderette #storeroom :is(h2, strong), .arranging #caption { font-size: 1rem }
  #storeroom .bay small { font-size: 0 }
}
