.top-bar {
  display: flex;
  gap: 0.4rem;
  align-items: center;
  padding: 0.5rem 1rem;
  border-bottom: 1px solid var(--border);
  background: var(--panel);
}

h1 {
  display: flex;
  gap: 0.5rem;
  align-items: center;
  margin: 0 1rem 0 0;
  color: var(--primary-text);
  font-size: 1.05rem;
  white-space: nowrap;
}

select {
  width: 16rem;
  min-width: 0;
  font-weight: 600;
  text-overflow: ellipsis;
}

.tools {
  display: flex;
  gap: 0.15rem;
  margin-left: auto;
}

.alert { margin: 0.75rem 0.75rem 0 }

@media (max-width: 1180px) {
  .top-bar { flex-wrap: wrap }
}

@media (max-width: 820px) {
  .top-bar { gap: 0.15rem; padding-inline: 0.5rem }
  h1 { margin-right: 0.25rem }
  select { flex: 1; width: 0 }
  .tools { gap: 0 }

  h1 span {
    position: absolute;
    width: 1px;
    overflow: hidden;
    clip-path: inset(50%);
  }
}
