.next-calls { display: grid; gap: 0.6rem; padding: 1rem 1rem 1.25rem 3rem; outline: 0 }
h2 { margin: 0; font-size: 0.95rem }
p { margin: 0 }

.choices { display: flex; flex-wrap: wrap; gap: 0.4rem }
.choices button { border: 1px solid var(--rule); border-radius: 1rem; background: none }
.choices button:hover { background: var(--highlight) }

@media (width < 40rem) {
  .next-calls { padding-left: 1rem }
}

@media print {
  .next-calls { display: none }
}
