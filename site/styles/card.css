.dance-card, #storeroom {
  grid-area: card;
  display: flex;
  flex-direction: column;
  padding: 0.6rem;
  border-radius: 14px;
  background: var(--cream);
  color: #1d3a3f;
}

:is(.dance-card, #storeroom) header {
  display: flex;
  align-items: baseline;
  justify-content: space-between;
  margin: 0.3rem 0.5rem 0.4rem;
  padding-bottom: 0.6rem;
  border-bottom: 2px dashed #1d3a3f33;
}
:is(.dance-card, #storeroom) h2 { margin: 0; font: italic 600 1.4rem var(--font-heading) }
:is(.dance-card, #storeroom) :is(p, small) { margin: 0; color: #52686a; font-size: 0.8rem }

.dance-card ul {
  display: grid;
  flex: 1;
  grid-template-columns: repeat(auto-fill, minmax(15rem, 1fr));
  margin: 0;
  padding: 0;
}

.dance-card li {
  display: grid;
  grid-template: "times title beats" "times cue cue" / auto 1fr auto;
  align-content: center;
  align-items: center;
  column-gap: 0.65rem;
  margin: 0;
  padding: 0.3rem 0.5rem;
  border-radius: 10px;
  line-height: 1.3;
  transition: background-color 200ms;
}
.dance-card strong { font: 600 1.1rem var(--font-heading) }
.dance-card small { grid-area: cue }
.dance-card .current { background-color: color-mix(in srgb, var(--tint) 20%, transparent) }

.times {
  grid-area: times;
  display: grid;
  place-content: center;
  width: 2rem;
  height: 2rem;
  border: 2px dashed var(--tint);
  border-radius: 50%;
  font-size: 0.85rem;
}
.danced .times { border-style: solid; background: color-mix(in srgb, var(--tint) 40%, white); font-weight: 700 }

.beats { display: flex; gap: 4px }
.beats i { width: 9px; height: 9px; border-radius: 50%; background: #1d3a3f2b; transition: scale 120ms }
.beats .lit { background: var(--tint); scale: 1.25 }
