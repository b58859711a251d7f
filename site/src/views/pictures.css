.swatch, .block { color: var(--mark, #fff) }

.picture-parcel { --tone: #64748b }
.picture-feather { --tone: #dcebf7; --mark: #47739b }
.picture-pan { --tone: #474b54 }
.picture-bottle { --tone: #6b8e23 }
.picture-mug { --tone: #2b8a94 }
.picture-book { --tone: #c8473d }
.picture-shirt { --tone: #4668c9 }
.picture-lamp { --tone: #e07b26 }
.picture-plant { --tone: #b4e3b8; --mark: #22662c }
.picture-candle { --tone: #f6cf57; --mark: #7a5200 }
.picture-jewel { --tone: #f5c4de; --mark: #98285f }
.picture-rug { --tone: #8a56ac }

.swatch {
  display: inline-grid;
  place-items: center;
  flex: none;
  width: 1.45em;
  height: 1.45em;
  border-radius: 0.4em;
  background: var(--tone);
  vertical-align: middle;
}
.swatch :global(svg) { width: 0.95em; height: 0.95em }

.parcel-picture {
  display: block;
  width: 100%;
  max-height: max(10rem, 22vh);
  aspect-ratio: 1;
  overflow: visible;
}

polygon { stroke-width: 1px; stroke-linejoin: round; vector-effect: non-scaling-stroke }

.cardboard { stroke: #8a6238 }
.flap { fill: #e6c596 }
.lit { fill: #d5ab73 }
.shaded { fill: #c2955c }
.floor { fill: #b08249 }
.front { fill: #d5ab73; fill-opacity: 0.1; stroke: #8a6238; stroke-opacity: 0.75 }

.block polygon { stroke: color-mix(in srgb, var(--tone) 55%, black) }
.top { fill: var(--tone) }
.left { fill: color-mix(in srgb, var(--tone) 88%, #17325c) }
.right { fill: color-mix(in srgb, var(--tone) 74%, #0d1d38) }

/* Pillows cover whatever is under them, so their sides let some of it show. */
.picture-feather polygon:not(.top) { fill-opacity: 0.6 }
.block.faded { opacity: 0.12 }

@media (prefers-reduced-motion: no-preference) {
  .block { animation: drop 0.35s ease-out; transition: opacity 0.15s }
}
@keyframes drop {
  from { opacity: 0; transform: translateY(-14px) }
}
