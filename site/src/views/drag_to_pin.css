.layer { position: fixed; inset: 0; z-index: 10; cursor: grabbing }

.carried {
  position: absolute;
  padding: 0.35rem 0.6rem;
  border-radius: 6px;
  background: var(--foreground);
  color: var(--background);
  font-size: 0.8rem;
  white-space: nowrap;
  translate: -50% -150%;
}
