.summary { display: flex; flex-wrap: wrap; column-gap: 0.5rem; align-items: center; justify-content: space-between; min-height: 2rem }

.marks {
  display: grid;
  grid-template-columns: repeat(auto-fill, minmax(6rem, 1fr));
  gap: 0.3rem;
  margin: 0;
  padding: 0;
  list-style: none;
  outline: none;
}

.marks:empty { display: none }

li { display: flex; margin: 0; border: 1px solid var(--faint-line); border-radius: var(--radius); background: var(--card-paper) }
li.hit { border-color: var(--good); background: #e3f1dc; color: var(--good) }

.visit { flex: 1; display: grid; grid-template-columns: auto 1fr; align-items: center; gap: 0 0.3rem; padding: 0.2rem 0 0.2rem 0.3rem; line-height: 1.1 }
.pin { grid-row: span 2; width: 1.1rem; border-radius: 50%; background: var(--primary); color: #fff; font: 700 0.7rem/1.1rem var(--font-sans); text-align: center }
.degrees { font-size: 0.75rem }
.remove { display: grid; place-items: center; width: 1.5rem; opacity: 0.55 }
.remove:hover { opacity: 1 }

@media (forced-colors: active) {
  li.hit { outline: 3px solid Highlight; outline-offset: -3px }
  .pin { forced-color-adjust: none }
}
