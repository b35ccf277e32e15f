.steps { display: flex; gap: 0.3rem; margin: 0; padding: 0; list-style: none }

li {
  flex: auto;
  margin: 0;
  padding: 0.3rem 0.8rem;
  border-radius: 1rem;
  background: #ebdfc4;
  color: #5c4d50;
}

li[aria-current="step"] { background: var(--ink); color: var(--card-paper) }

@media (forced-colors: active) {
  li[aria-current="step"] { forced-color-adjust: none; background: CanvasText; color: Canvas }
}

@media (width <= 60rem) {
  li:not([aria-current="step"]) span { display: none }
}

@media (width <= 40rem) {
  li:not([aria-current="step"]) { display: none }
}
