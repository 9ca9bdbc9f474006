figure { margin: 0; }
svg { display: block; width: 100%; height: 5.5rem; overflow: visible; }
path, polyline { fill: none; vector-effect: non-scaling-stroke; }
polygon { fill: #f2c05c26; }
polyline { stroke: var(--gold); stroke-width: 1.5; stroke-linejoin: round; }
.grid { stroke: var(--seam); }
.mark { stroke: white; stroke-width: 2; }

figcaption {
  display: flex;
  justify-content: space-between;
  margin: 0.2rem 0 0;
  font-size: 0.72rem;
  color: var(--muted-foreground);
}
