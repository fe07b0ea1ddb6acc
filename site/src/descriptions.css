.description {
  display: flex;
  gap: 0.25rem;
  align-items: center;
  margin-top: 0.35rem;
}

.description label {
  flex: 1;
  grid-template-columns: minmax(0, 10.5rem) minmax(50%, 1fr);
  gap: 0.5rem;
  align-items: center;
  min-width: 0;
  color: var(--abnormal);
  overflow-wrap: anywhere;
}

.description input { width: 100% }
