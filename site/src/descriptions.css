.description {
  display: flex;
  gap: 0.25rem;
  align-items: center;
  margin-top: 0.35rem;
}

.description label {
  display: flex;
  flex: 1;
  flex-direction: row;
  gap: 0.5rem;
  align-items: center;
  min-width: 0;
  color: var(--abnormal);
  overflow-wrap: anywhere;
}

.description span { flex: 0 0 10.25rem }
.description input { flex: 1; min-width: 0 }
