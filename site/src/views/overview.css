/* The overview takes some of the height that a short lead leaves over. */
.overview {
  display: grid;
  grid-template-rows: minmax(0, 1fr) auto;
  flex: 1 0 auto;
  height: 7rem;
  max-height: 17rem;
  padding: 0.3rem 16px;
  border-radius: var(--radius);
  background: var(--belfry);
}

@media (min-width: 62rem) {
  .overview { height: 5rem }
}

svg { display: block; width: 100%; height: 100%; overflow: visible; cursor: pointer }
path, line {
  fill: none;
  stroke-linejoin: round;
  vector-effect: non-scaling-stroke;
  transition: d 0.35s ease-out;
}
.thread { stroke-width: 1.4; opacity: 0.6 }
.followed { stroke: #dcecff; stroke-width: 2.5 }
.dense .followed { stroke-width: 0.9 }
.arches { stroke: #ff7a70; stroke-width: 1.2; opacity: 0.85 }
.playhead { stroke: #f2c75c; stroke-width: 2 }
.loop { fill: #f2c75c; opacity: 0.18 }
.homecoming { stroke: #6fe0a0; stroke-width: 2 }

.marks { position: relative; height: 1.1rem }
i {
  position: absolute;
  width: 1rem;
  height: 1rem;
  translate: -50%;
  border-radius: 50%;
  background: var(--call);
  color: white;
  font: 700 0.65rem / 1rem var(--font-sans);
  text-align: center;
}
i:empty { width: 2px; border-radius: 0; filter: brightness(1.5) }
