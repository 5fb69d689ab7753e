.toolbar {
  display: flex;
  flex-wrap: nowrap;
  gap: 0.125rem;
  align-items: center;
  padding: 0.6rem 0.625rem 0.6rem 2.5rem;
  border-bottom: 1px solid var(--rule);
}

#title {
  flex: 1;
  width: 0;
  max-width: none;
  padding-inline: 0.45rem;
  border-color: transparent;
  background: none;
  box-shadow: none;
  font: 700 1.25rem var(--font-heading);
  text-overflow: ellipsis;
}

#title:hover { border-color: var(--rule) }

@media (width < 40rem) {
  .toolbar { padding: 0.3rem 0.25rem 0.3rem 1.1rem }
  #title { font-size: 1rem }
}

@media print {
  .toolbar :global(button) { display: none }
}
