.couple { transition: translate 120ms; stroke-linecap: round; stroke-linejoin: round }
.couple.lifted { translate: 0 -60px }
.couple .leader { --body: var(--leader) }
.couple .partner { --body: var(--partner) }

.barrel, .brass, .finery, .glove { stroke: #1b2a41; stroke-width: 13 }
.barrel { fill: var(--body) }
.brass { fill: #f3c256 }
.finery, .glove { fill: #fffdf7 }
.arm { fill: none; stroke: var(--body); stroke-width: 32 }
.face { fill: none; stroke: var(--paper); stroke-width: 13 }

.skirt { transform-origin: 0 -330px; transition: scale 250ms }
.skirt.flared { scale: 1.4 0.75 }

.reach {
  fill: var(--partner);
  fill-opacity: 0.07;
  stroke: var(--partner);
  stroke-width: 18;
  stroke-dasharray: 1 60;
  stroke-linecap: round;
}
