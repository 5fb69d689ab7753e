.diagram {
  display: block;
  width: 100%;
  border-radius: 8px;
  background: var(--diagram);
}

.body { fill: var(--couple) }
.nose { fill: #2b1a10 }

text {
  fill: white;
  font: 700 0.9px var(--font-sans);
  text-anchor: middle;
  text-rendering: geometricPrecision;
  user-select: none;
}
