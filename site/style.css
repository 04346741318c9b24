@import "stet/look";
@import "./styles/scenery.css";
@import "./styles/ribbon.css";
@import "./styles/dancers.css";

@palette { color: #ff9c8a }

:root {
  --night: #10282d;
  --panel: #18373d;
  --cream: #fbf3e2;
  --dim: #a9c6c2;
  --neon: #ff9c8a;
  --font-heading: "Iowan Old Style", "Palatino Linotype", Palatino, Georgia, "Liberation Serif", serif;
}

body { background: var(--night); color: var(--cream) }

h1 { font: italic 600 2rem/1.1 var(--font-heading) }

.stage { position: relative; aspect-ratio: 3 / 2; overflow: hidden; border-radius: 14px }
.stage > svg { position: absolute; inset: 0; width: 100%; height: 100%; will-change: transform }
#floor { touch-action: none; user-select: none; cursor: crosshair }
