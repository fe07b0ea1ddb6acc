.anatomy {
  flex: 1;
  min-height: 0;
  padding: 0.4rem;
  border: 0;
  background: none;
}

.anatomy :global(.tree-row) {
  min-height: 1.8rem;
  padding-block: 0;
  border-radius: 6px;
}

/* The tree shows a row's buttons only under the pointer, but here they're the case itself. */
.anatomy :global(.tree-row .tree-buttons) {
  display: flex;
  visibility: visible;
  opacity: 1;
}
