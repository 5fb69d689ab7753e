@import "stet/look";

@palette { color: #a8321f; gray: warm }

:root {
  --font-heading: Rockwell, "Rockwell Nova", "Roboto Slab", "DejaVu Serif", serif;
  --font-patter: "Iowan Old Style", Charter, Georgia, "Liberation Serif", serif;
  --hall: light-dark(#f0e4cc, #1b1410);
  --paper: light-dark(#fffcf4, #29201a);
  --rule: light-dark(#eadfc9, #3d3128);
  --highlight: light-dark(#fbe5a6, #5c4415);
  --diagram: light-dark(#f6ebd3, #dcc9a3);
  --note: light-dark(#6b6b6b, #9e9e9e);
  --wrong: light-dark(#bb1e10, #ff9484);
  --barn: #7e2417;
}

.couple-1 { --couple: #bd3222 }
.couple-2 { --couple: #1d7446 }
.couple-3 { --couple: #235aa6 }
.couple-4 { --couple: #85409c }

h2, h3 { font-family: var(--font-heading) }
body { background: var(--hall) }

.masthead {
  position: relative;
  display: flex;
  flex-wrap: wrap;
  gap: 0.5rem 1rem;
  align-items: center;
  justify-content: space-between;
  padding: 0.8rem max(1.25rem, 50% - 37.75rem);
  background: repeating-linear-gradient(90deg, #0000 0 70px, #0002 70px 72px), var(--barn);
  color: #fff3da;
}

/* Bunting hangs from the masthead. */
.masthead::after {
  content: "";
  position: absolute;
  inset: 100% 0 auto;
  height: 12px;
  background: repeating-linear-gradient(90deg, #bd3222 0 24px, #e0a52e 0 48px, #235aa6 0 72px, #1d7446 0 96px);
  mask: conic-gradient(from -45deg at 50% 100%, #000 90deg, #0000 0) 0 0 / 24px 100%;
}

.masthead h1 { font-size: 1.45rem; font-weight: 700 }
.masthead > hgroup p { margin: 0; color: #f3d5b0; font: italic 1rem var(--font-patter) }

.signboard { border: 1px solid #fff3da55; background: #0003; color: #fff3da }
.signboard:hover { background: #0006 }
.signboard:focus-visible { outline-color: #fff3da }

main {
  display: grid;
  grid-template-columns: minmax(0, 1fr) minmax(20rem, 26rem);
  gap: 1.5rem;
  align-items: start;
  max-width: 78rem;
  margin: 0 auto;
  padding: 1.75rem 1.25rem 3rem;
}

.paper {
  border-radius: 12px;
  background: var(--paper);
  box-shadow: 0 1px 2px #3a200c33, 0 8px 24px #3a200c14;
}

aside { position: sticky; top: 1rem; display: grid; gap: 1rem }

dialog { background: var(--paper) }
dialog.broad { width: max-content; max-width: min(64rem, 100vw - 1.5rem) }
dialog.broad > header { display: flex; flex-wrap: nowrap; gap: 1rem; align-items: start; justify-content: space-between }

@media (width < 56rem) {
  .masthead h1 { font-size: 1.2rem }
  main { grid-template-columns: minmax(0, 1fr); gap: 0.75rem; padding: 1.25rem 0.5rem 2rem }
  aside, .script { display: contents }

  /* The script's two parts become separate sheets, so that the summary can come between them. */
  .script > * { border-radius: inherit; background: inherit; box-shadow: inherit }
  .script > div { padding-bottom: 0.75rem }
  .script > footer { order: 1 }
}

@media print {
  body, .paper { background: none; box-shadow: none }
  main { display: block; padding: 0 }
  .masthead, aside { display: none }
}
