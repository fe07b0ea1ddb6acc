.case-bar {
  display: flex;
  flex: 1 1 20rem;
  gap: 0.15rem;
  align-items: center;
  min-width: 0;
  margin-left: 0.4rem;
  padding-left: 1rem;
  border-left: 1px solid var(--border);
}

.caption {
  margin-right: 0.7rem;
  color: var(--muted-foreground);
  font-size: 0.74rem;
  font-weight: 650;
  letter-spacing: 0.05em;
  text-transform: uppercase;
}

.case-tabs {
  flex: 0 1 auto;
  min-width: 0;
  margin: 0 0.25rem 0 0;
  overflow-x: auto;
  scrollbar-width: thin;
}

@media (max-width: 1180px) {
  .case-bar {
    flex-basis: 100%;
    order: 1;
    margin: 0;
    padding: 0;
    border: 0;
  }
}
