.dinner {
  display: grid;
  grid-template-columns: minmax(0, 1fr);
  gap: 0.8rem;
  padding: 2.2rem 0.6rem;
  border: 4px double var(--ink);
  border-radius: 14px;
  background: var(--card-paper);
  text-align: center;
}

.award { font-size: 3rem; line-height: 1 }
h2 { font-size: 1.5rem }
.choices { display: flex; flex-wrap: wrap; justify-content: center; gap: 0.4rem; margin-top: 0.3rem }
.choices > * { max-width: 100%; white-space: normal }
