.masthead { flex-wrap: wrap; gap: 0.5rem; margin: 0 }
p { flex: 1; padding: 0.4rem 0 0 0.6rem; font: italic 1.05rem var(--font-heading); color: #65565a }

@media (width <= 60rem) {
  h1 { flex: 1 }
  p { flex: 100%; order: 1; padding: 0 }
}

@media (width <= 40rem) {
  h1 { flex: 100%; white-space: normal }
  em { white-space: nowrap }
  button { flex: 1; order: 2 }
}
