.editor, .headings {
  --row: 5.5rem;
  --margin: 3rem;
  --beats: 3.25rem;
  --picture: calc(var(--row) + 0.25rem);
  --type: 1.2rem;
  position: relative;
}

.headings {
  display: grid;
  grid-template-columns: 1fr var(--beats) var(--picture);
  margin: 0;
  padding: 0.25rem 0 0.25rem var(--margin);
  border-bottom: 1px solid var(--rule);
  color: var(--muted-foreground);
  font-size: 0.7rem;
}

.headings span + span { text-align: center }
.headings span:last-child { padding-right: 0.5rem }

ol { margin: 0; padding: 0; list-style: none }

.line {
  display: grid;
  grid-template-columns: var(--margin) minmax(0, 1fr) var(--beats) var(--picture);
  margin: 0;
  scroll-margin-bottom: 1rem;
  /* A border would add height, and put the rows out of step with the textarea. */
  box-shadow: inset 0 -1px var(--rule);
}

.line[aria-current="true"] {
  background: color-mix(in srgb, var(--highlight) 22%, transparent);
  box-shadow: inset 0 -1px var(--rule), inset 4px 0 #e0a52e;
}

.editor:has(textarea:focus) .line[aria-current="true"] {
  box-shadow: inset 0 -1px var(--rule), inset 4px 0 var(--primary);
}

.line.stuck { background: color-mix(in srgb, var(--wrong) 8%, transparent) }

/* These two have to break their lines at the same places, so they share every rule for text. */
textarea, .words {
  margin: 0;
  padding: 0;
  border: 0;
  font: 400 var(--type) / var(--row) var(--font-patter);
  font-kerning: none;
  font-variant-ligatures: none;
  letter-spacing: 0;
  white-space: pre-wrap;
  overflow-wrap: break-word;
  text-wrap: wrap;
  tab-size: 4;
}

textarea {
  position: absolute;
  z-index: 1;
  top: 0;
  left: var(--margin);
  width: calc(100% - var(--margin) - var(--beats) - var(--picture));
  height: 100%;
  min-width: 0;
  min-height: 0;
  max-height: none;
  field-sizing: fixed;
  overflow: hidden;
  resize: none;
  outline: 0;
  border-radius: 0;
  box-shadow: none;
  background: none;
  color: transparent;
  caret-color: var(--foreground);
}

textarea::selection { background: #e0a52e55; color: transparent }

.verse { position: relative }
.words { min-height: var(--row) }

.gloss {
  position: absolute;
  inset: calc(100% - var(--row) / 2 + var(--type) * 0.9) 0 auto;
  margin: 0;
  overflow: hidden;
  color: var(--muted-foreground);
  font-size: 0.75rem;
  line-height: 1.3;
  text-overflow: ellipsis;
  white-space: nowrap;
}

.stuck .gloss, .stuck .picture { color: var(--wrong) }

.line-number {
  color: var(--muted-foreground);
  font-size: 0.75rem;
  line-height: var(--row);
  text-align: center;
}

.beats { display: grid; margin: 0; place-content: center; line-height: 1.2; text-align: center }
.beats b { font: 700 1.1rem var(--font-heading) }
.beats small { color: var(--muted-foreground); font-size: 0.7rem }

.picture { display: grid; place-items: center; padding-right: 0.625rem; font-size: 1.6rem }
.picture button { width: 100%; padding: 0; border-radius: 8px }
.picture button:hover { box-shadow: 0 0 0 2px #e0a52e }

/* A textarea spaces all its lines alike, so even a wrapped line's are as tall as a picture, whose
   numbers can't be read below 56px. */
@media (width < 40rem) {
  .editor, .headings { --row: 3.75rem; --margin: 1.6rem; --beats: 2rem; --picture: 4rem; --type: 1rem }
  .picture { padding-right: 0.4rem }
  .gloss { font-size: 0.68rem }
}

/* The dance floor covers the top of a narrow window. */
@media screen and (width < 56rem) {
  .line { scroll-margin-top: 11rem }
}

@media print {
  .editor, .headings { --row: 4.5rem }
  textarea { display: none }
  .editor .line[aria-current] { background: none; box-shadow: inset 0 -1px var(--rule) }
  .line { break-inside: avoid; print-color-adjust: exact }
}
