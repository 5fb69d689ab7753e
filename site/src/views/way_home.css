.endings { display: flex; flex-wrap: wrap; gap: 1rem }

.ending {
  display: flex;
  flex: 1 1 17rem;
  flex-direction: column;
  gap: 0.5rem;
  width: 19rem;
  padding: 1rem;
  border: 1px solid var(--rule);
  border-radius: 10px;
}

ol { flex: 1; margin: 0; padding: 0; list-style: none }
li { display: grid; grid-template-columns: 1fr 4.75rem; gap: 0.75rem; align-items: center; margin: 0; padding: 0.3rem 0 }
li + li { border-top: 1px solid var(--rule) }
li p { margin: 0; font: 1.05rem / 1.5 var(--font-patter) }
