.outline-tools {
  display: flex;
  flex: none;
  gap: 0.4rem;
  padding: 0.5rem 0.65rem;
  border-top: 1px solid var(--border);
}

form {
  display: flex;
  flex: 1;
  flex-direction: row;
  gap: 0.4rem;
  min-width: 0;
}

input {
  flex: 1;
  min-width: 0;
  text-overflow: ellipsis;
}
