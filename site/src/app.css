.page { max-width: 84rem; margin-inline: auto; padding: 0 clamp(8px, 2vw, 24px) 3rem }

main { display: grid; grid-template-columns: minmax(0, 1fr); gap: 2rem }

.bench {
  display: grid;
  grid-template-areas: "home centre visitor";
  grid-template-columns: minmax(0, 1fr) minmax(0, 1.15fr) minmax(0, 1fr);
  gap: 12px;
}

.centre { grid-area: centre; display: flex; flex-direction: column; gap: inherit }

@media (max-width: 56rem) {
  .bench {
    grid-template-areas: "centre centre" "home visitor";
    grid-template-columns: repeat(2, minmax(0, 1fr));
    gap: 8px;
  }
}
