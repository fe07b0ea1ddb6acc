.case-bar {
  display: flex;
  flex: 1 1 20rem;
  gap: 0.15rem;
  align-items: center;
  min-width: 0;
}

.case-tabs {
  flex: 0 1 auto;
  min-width: 0;
  margin: 0 0.25rem 0 0;
  overflow-x: auto;
  scrollbar-width: thin;
}
