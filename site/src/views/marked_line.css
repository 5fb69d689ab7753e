/* Being positioned keeps its brackets above the edge of a highlight that touches them. */
.note { position: relative; color: var(--note) }

mark { padding: 0.1em 0; border-radius: 3px; background: none; color: inherit }
mark.danced { background: var(--highlight); box-shadow: 0 0 0 2px var(--highlight) }
mark.dancing { background: var(--barn); box-shadow: 0 0 0 2px var(--barn); color: white }
mark.unreached { background: var(--rule); color: var(--muted-foreground) }

mark.refused {
  color: var(--wrong);
  text-decoration: underline wavy 1.5px;
  text-decoration-skip-ink: none;
  text-underline-offset: 4px;
}
