header { display: flex; align-items: center; gap: 2px; min-height: 3.5rem }

h1 { flex: 1; margin: 0; font-size: clamp(1rem, 4vw, 1.25rem); white-space: nowrap }
