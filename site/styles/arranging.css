#handles { touch-action: none; user-select: none }

.handle { fill: transparent; stroke: var(--leader); stroke-width: 22; stroke-dasharray: 70 60; outline: none; cursor: grab }
.handle:hover { stroke-dasharray: none }
.handle:focus-visible { stroke-width: 60; stroke-dasharray: none }
.handle[aria-pressed="true"] { fill: var(--paper); fill-opacity: 0.75; stroke-width: 14; stroke-dasharray: 70 60 }

#carried { --verdict: #1f7d5c; cursor: grabbing }
#carried.refused, #stripes { --verdict: #c8323e }
#stripes rect { fill: var(--verdict); opacity: 0.6 }
.verdict { fill: transparent; stroke: var(--verdict); stroke-width: 40 }
.refused .verdict { fill: url(#stripes) }
.mark circle { fill: var(--verdict); stroke: #fffdf7; stroke-width: 24 }
.mark path { fill: none; stroke: #fffdf7; stroke-width: 48; stroke-linecap: round; stroke-linejoin: round }
