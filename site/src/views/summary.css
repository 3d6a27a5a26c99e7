.panel.figures {
  grid-template-columns: repeat(auto-fit, minmax(9rem, 1fr));
  margin: 0;
  padding-block: 1rem;
}

dt, dd { margin: 0; color: var(--muted-foreground); font-size: 0.82rem; font-weight: normal; overflow-wrap: anywhere }

.figure {
  color: var(--foreground);
  font-size: 1.75rem;
  font-weight: 650;
  letter-spacing: -0.02em;
  line-height: 1.25;
}

.figure.danger { color: var(--destructive) }
