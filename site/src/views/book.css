.customs { margin: 0 0 1rem; font-size: 0.9rem }
.pages { display: grid; grid-template-columns: repeat(auto-fill, minmax(14rem, 1fr)); gap: 0.75rem }

article { display: flex; flex-direction: column; gap: 0.4rem; padding: 0.8rem; border: 1px solid var(--rule); border-radius: 10px }
p { margin: 0 }
.meaning { flex: 1; color: var(--muted-foreground); font-size: 0.85rem }
.change { display: grid; grid-template-columns: 5rem auto 5rem; gap: 0.6rem; align-items: center; justify-content: start }
.example { font: 1rem / 1.6 var(--font-patter) }
.example small { font-family: var(--font-sans); white-space: nowrap }
