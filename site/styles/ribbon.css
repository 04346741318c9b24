/* src/poster.stet gives a saved picture these same widths and opacities. */
.swatch { stroke-linecap: round; stroke-linejoin: round }
.front { fill-opacity: 0.24 }
.back { fill-opacity: 0.42 }
.laces { fill: none; stroke-width: 9; stroke-opacity: 0.8 }
.partner-trail { fill: none; stroke-width: 17 }
.leader-trail { fill: none; stroke-width: 26 }
