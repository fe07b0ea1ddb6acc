.marks {
  display: flex;
  gap: 0.25rem;
  width: 14.5rem;
}

.mark-group {
  display: flex;
  flex: 1;
  align-items: center;
  padding-left: 0.9rem;
  position: relative;
}

.side {
  position: absolute;
  left: 0.15rem;
  color: var(--muted-foreground);
  font-size: 0.68rem;
  font-weight: 700;
}

button.mark {
  display: grid;
  flex: 1;
  place-items: center;
  width: auto;
  min-width: 0;
  height: 1.5rem;
  min-height: 0;
  padding: 0;
  border-radius: 0;
  background: color-mix(in srgb, var(--foreground) 5%, transparent);
  color: color-mix(in srgb, var(--muted-foreground) 60%, transparent);
  cursor: pointer;
  transition: background-color 0.15s, color 0.15s;
}

button.mark:first-of-type { border-radius: 6px 0 0 6px }
button.mark:last-of-type { border-radius: 0 6px 6px 0 }

button.mark:hover,
button.mark[aria-pressed="true"] {
  background: color-mix(in srgb, var(--mark) 18%, transparent);
  color: var(--mark);
}

/* Exceptions are what the eye should find first. */
button.mark[aria-pressed="true"]:not([data-mark="normal"]) {
  background: var(--mark);
  color: var(--panel);
}

button.mark :global(svg),
.legend :global(svg) {
  width: 0.85rem;
  height: 0.85rem;
  margin: 0;
  stroke-width: 2.5;
}

.covered button.mark[aria-pressed="true"] {
  box-shadow: inset 0 0 0 2px var(--mark);
}

.legend {
  display: flex;
  gap: 0.7rem;
  margin: 0;
  padding: 0;
  font-size: 0.78rem;
  list-style: none;
}

.legend li {
  display: flex;
  gap: 0.2rem;
  align-items: center;
  margin: 0;
  color: var(--mark);
}

@media (max-width: 560px) {
  .marks { width: 100% }
  button.mark { height: 2.3rem }

  :global([aria-selected="false"]) .marks { width: 5.4rem }
  :global([aria-selected="false"]) button.mark { height: 1.6rem; border-radius: 6px }
  :global([aria-selected="false"]) button.mark[aria-pressed="false"] { display: none }
}
