.top, main {
  max-width: 90rem;
  margin-inline: auto;
  padding-inline: clamp(0.6rem, 2.5vw, 2rem);
}

.top {
  display: flex;
  flex-wrap: wrap;
  align-items: center;
  gap: 0.7rem;
  padding-block: 1rem;
}

h1 { margin: 0; font-size: 1.2rem }

.title { flex: 1 1 14rem }
.title p { margin: 0; color: var(--muted-foreground); font-size: 0.82rem }

.actions { display: flex; gap: 0.4rem; margin-inline-start: auto }

main {
  display: grid;
  grid-template-columns: minmax(0, 1fr);
  gap: 1rem;
  padding-block: 0 4rem;
}

.results {
  display: grid;
  grid-template-columns: minmax(0, 1fr);
  gap: 1rem;
}

@media (width >= 70rem) {
  .results { grid-template-columns: minmax(0, 1fr) 23rem }
}

.panel.welcome { justify-items: center; padding-block: 4rem; text-align: center }
.welcome h2 { margin: 0; font-size: 1.5rem }
.welcome p { max-width: 32rem; margin: 0 }
