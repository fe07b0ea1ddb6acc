.about {
  margin: 0;
  padding: 0.8rem 1rem;
  color: var(--muted-foreground);
  font-size: 0.85rem;
}

.gaps {
  margin: 0;
  padding: 0;
  list-style: none;
}

.gaps li {
  display: flex;
  gap: 0.3rem;
  align-items: center;
  margin: 0;
  padding: 0.55rem 1rem;
  border-top: 1px solid var(--border);
}

.twins { border-bottom: 1px solid var(--border) }

.gap-name {
  flex: 1;
  min-width: 0;
  overflow-wrap: anywhere;
}

.gap-name span {
  display: block;
  color: var(--mark);
  font-size: 0.85rem;
}

.no-gaps {
  padding: 3rem 1.5rem;
  color: var(--normal);
  text-align: center;
}

.no-gaps :global(svg) { font-size: 2rem }
.no-gaps p { margin-top: 0.5rem }
