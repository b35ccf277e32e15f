.bad-address { grid-column: 1 / -1; justify-items: center; padding: 4rem 0; text-align: center }
h2 { font-size: 1.5rem }
