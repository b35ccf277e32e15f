.guest { stroke: var(--ink); stroke-width: 0.12 }

.guest-colonel { --skin: #f2b796; --hair: #f4efe4; --coat: #a5352b }
.guest-aunt { --skin: #f7d2b8; --hair: #c9bde0; --coat: #4f7d5b }
.guest-professor { --skin: #e6b48c; --hair: #d8d8d2; --coat: #7a5a3a }
.guest-dame { --skin: #d9a070; --hair: #33262b; --coat: #c2477a }
.guest-captain { --skin: #a06b47; --hair: #e6e2da; --coat: #2c4570 }

.skin { fill: var(--skin) }
.hair { fill: var(--hair) }
.coat { fill: var(--coat) }
.napkin, .white { fill: #fffdf6 }
.inked { fill: var(--ink) }
.throat { fill: #6e1f1f }
.jewel { fill: #3fb5a3 }
.crease { fill: none }
.brows { fill: none; stroke-width: 0.24 }
.lens { fill: #fff3; stroke: #8a6414; stroke-width: 0.15 }
.blush { fill: #e2553d; stroke: none; opacity: 0.22; transition: opacity 0.3s }
.mood-splashed .blush { opacity: 0.6 }
