.tagine { width: var(--tagine-width, 8.5rem); height: auto; flex: none }
.glaze-clay { --glaze: #c8602f }
.glaze-mint { --glaze: #3a8a68 }
.glaze-saffron { --glaze: #dd9a1f }

.lid { fill: var(--glaze) }
.base { fill: color-mix(in srgb, var(--glaze) 78%, #000) }
.paint, .steam { fill: none; stroke-width: 2.5; stroke-linecap: round; stroke-linejoin: round }
.paint { stroke: #fdf1d8 }
.dots { stroke-width: 4; stroke-dasharray: 0 10.2 }
.steam { stroke: currentColor; opacity: .3 }

.glaze-unclaimed .lid, .glaze-unclaimed .base {
  fill: var(--background);
  stroke: var(--muted-foreground);
  stroke-width: 1;
  vector-effect: non-scaling-stroke;
}
