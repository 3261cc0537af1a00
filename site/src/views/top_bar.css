header { display: flex; align-items: center; gap: 2px; min-height: 3.5rem }

h1 { flex: 1; margin: 0; font-size: clamp(1rem, 4vw, 1.25rem); line-height: 1.1 }

@media (max-width: 30rem) {
  header :global(button.ghost) { padding-inline: 10px }
}
