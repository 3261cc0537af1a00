.page { max-width: 84rem; margin-inline: auto; padding: 0 clamp(12px, 2vw, 24px) 3rem }

main { display: grid; grid-template-columns: minmax(0, 1fr); gap: 2rem }

.bench {
  display: grid;
  grid-template-areas: "home centre visitor";
  grid-template-columns: minmax(0, 1fr) minmax(0, 1.15fr) minmax(0, 1fr);
  gap: 12px;
}

.centre { grid-area: centre; display: flex; flex-direction: column; gap: inherit }

@media (max-width: 56rem) {
  .bench {
    grid-template-areas: "clock clock" "home visitor" "door door" "rink rink" "home-box visitor-box";
    grid-template-columns: repeat(2, minmax(0, 1fr));
    gap: 8px;
  }

  /* Its three panels fall into the three free rows. */
  .centre { display: contents }
  .centre > :global(section) { grid-column: 1 / -1 }
}
