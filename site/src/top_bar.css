.top-bar {
  display: flex;
  gap: 0.4rem;
  align-items: center;
  padding: 0.5rem 1rem;
  border-bottom: 1px solid var(--border);
  background: var(--panel);
}

h1 {
  display: flex;
  gap: 0.5rem;
  align-items: center;
  margin: 0 1rem 0 0;
  color: var(--primary-text);
  font-size: 1.05rem;
  white-space: nowrap;
}

select {
  width: 16rem;
  min-width: 0;
  font-weight: 600;
  text-overflow: ellipsis;
}

.tools {
  display: flex;
  gap: 0.15rem;
  margin-left: auto;
}

.alert { margin: 0.75rem 0.75rem 0 }
