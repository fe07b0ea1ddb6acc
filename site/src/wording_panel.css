.pane-tabs {
  flex: none;
  height: 2.75rem;
  margin: 0;
  padding-inline: 1rem;
}

.pane-tabs :global([role="tab"]) {
  font-size: 0.95rem;
  font-weight: 650;
}

.pane {
  margin: 0;
  padding: 0;
}
