.dance-floor { display: grid; gap: 0.5rem; padding-bottom: 0.75rem; overflow: hidden }
.dance-floor > :not(svg) { margin: 0 1rem }

#floor {
  width: 100%;
  max-height: max(12rem, 100dvh - 28rem);
  background:
    radial-gradient(circle at 50% 48%, #fff6d855 30%, #6b3a1044 100%),
    repeating-linear-gradient(#0000 0 29px, #7a4a1c38 29px 30px),
    repeating-linear-gradient(#ecc98f 0 30px, #e6bf82 0 60px, #efd09b 0 90px, #e8c489 0 120px, #e3ba7b 0 150px);
}

.home-mark, .trail { fill: none; stroke: var(--couple); stroke-linecap: round }
.home-mark { fill: var(--couple); fill-opacity: 0.1; stroke-opacity: 0.3; stroke-width: 0.04 }
.trail { opacity: 0.6; stroke-dasharray: 0.01 0.17; stroke-width: 0.08 }

.caller {
  fill: #5d3713;
  font: 700 0.32px var(--font-heading);
  letter-spacing: 0.1px;
  text-anchor: middle;
  text-rendering: geometricPrecision;
}

.caption { text-align: center }
.caption h2 { font-size: 1.1rem }
.caption p { margin: 0; font-size: 0.85rem }

.transport, .tempo { display: grid; grid-template-columns: 7.5rem 1fr; gap: 0.75rem; align-items: center }
.tempo { color: var(--muted-foreground); font-size: 0.8rem }
input { width: 100%; min-width: 0 }

@media (width < 56rem) {
  .dance-floor {
    position: sticky;
    z-index: 2;
    top: 0;
    grid-template-columns: 9.5rem minmax(0, 1fr);
    gap: 0;
    align-items: center;
    order: -1;
    padding: 0;
  }

  .dance-floor > :not(svg) { margin: 0 0.6rem }
  #floor { grid-row: span 3; height: 100%; min-height: 9rem; max-height: none }
  .caption { text-align: left }
  .caption h2, .caption p { overflow: hidden; text-overflow: ellipsis; white-space: nowrap }
  .caption h2 { font-size: 0.85rem }
  .caption p, .tempo { font-size: 0.7rem }
  .transport, .tempo { grid-template-columns: 6rem 1fr; gap: 0.5rem }
}

/* With a phone on its side, a floor that stayed put would leave no room to write. */
@media (width < 56rem) and (height < 30rem) {
  .dance-floor { position: static }
}
