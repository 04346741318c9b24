/* Lengths in the drawings are millimeters of the launderette. */
.tile { fill: var(--paper) }
.other-tile { fill: #5fa79c; opacity: 0.07 }
.shadow { fill: #16403f; opacity: 0.16 }

.wall { fill: #1e4b50 }
.wainscot { fill: #5fa79c }
.grout { stroke: #4b9188; stroke-width: 260; stroke-dasharray: 12 148 }
.rail { fill: #f4e5c3 }
.neon-frame { fill: #163a3f; stroke: #9ff0dd; stroke-width: 16; filter: drop-shadow(0 0 40px #4fe0c0) }
.neon {
  font: italic 600 290px var(--font-heading);
  fill: #ffe3dc;
  text-anchor: middle;
  text-shadow: 0 0 40px #ff6f61, 0 0 110px #ff6f61;
}
.notice { font: 600 125px var(--font-sans); letter-spacing: 40px; fill: #8fc2b9; text-anchor: middle }

.washers { --cabinet: #a5dccd; --lid: #d2f0e6 }
.dryers { --cabinet: #f6d68a; --lid: #fdedc2 }
.lid { fill: var(--lid); stroke: #16403f55; stroke-width: 16 }
.cabinet { fill: var(--cabinet) }
.slot, .iron { fill: #2b5358 }
.chrome { fill: #f6f8f5; stroke: #16403f55; stroke-width: 12 }
.glass { fill: #22505e }
.glint, .sock, .hem, .weave { fill: none; stroke: #fffaf0; stroke-linecap: round; stroke-linejoin: round }
.glint { stroke-width: 24; opacity: 0.5 }
.sock { stroke-width: 60 }
.hem { stroke-width: 14 }

.load-0 { --load: #f0846f; --spin: 3.2s }
.load-1 { --load: #79b6e3; --spin: 4.8s }
.load-2 { --load: #f3c256; --spin: 2.4s }
.load-3 { --load: #c4a0dd; --spin: 6.4s }
.load-4 { --load: #f3a6bf; --spin: 3.9s }
.clothes, .towel, .lamp { fill: var(--load) }

.slat { fill: #e0a868 }
.slat-edge { fill: #ad7440 }
.weave { stroke: #ad7440; stroke-width: 22; stroke-dasharray: 50 56 }
.leaf { fill: #4f9e6e; stroke: #2f7050; stroke-width: 12 }
.pot { fill: #d9775a }

/* The lights are turned down for the dark inks. */
.darks .washers { --cabinet: #3f7f7f; --lid: #5c9c97 }
.darks .dryers { --cabinet: #8d7a55; --lid: #ad986b }
.darks .chrome { fill: #a9bec6 }
.darks .slat { fill: #a07550 }
.darks .slat-edge { fill: #694832 }

@media (prefers-reduced-motion: no-preference) {
  .drum { animation: tumble var(--spin) linear infinite }
}

@keyframes tumble { to { transform: rotate(1turn) } }
