.anatomy {
  flex: 1;
  min-height: 0;
  padding: 0.4rem;
  border: 0;
  background: none;
}

.anatomy :global(.tree-row) {
  min-height: 1.8rem;
  padding-block: 0;
  border-radius: 6px;
}

/* The tree shows a row's buttons only under the pointer, but here they're the case itself. */
.anatomy :global(.tree-row .tree-buttons) {
  display: flex;
  visibility: visible;
  opacity: 1;
}

.part-name {
  display: flex;
  gap: 0.35rem;
  align-items: center;
  min-width: 0;
}

.part-name > :first-child {
  overflow: hidden;
  text-overflow: ellipsis;
  white-space: nowrap;
}

.opens { color: var(--primary-text) }
.said { color: var(--primary-text); opacity: 0.7 }
.lacks { color: var(--missing) }

.opens,
.said,
.lacks {
  display: flex;
  flex: none;
  font-size: 0.75rem;
}

.anatomy :global(.tree-row:has(.covered):not([aria-selected="true"])) {
  background: color-mix(in srgb, var(--primary) 9%, transparent);
}

.begin {
  margin: 0 1rem 0.75rem;
  color: var(--muted-foreground);
}

/* On a phone, a row shows just its marks, and the selected one has its buttons on a line below. */
@media (max-width: 560px) {
  .anatomy :global(.tree-row) { min-height: 2.3rem }

  .anatomy :global(.tree-row[aria-selected="true"]) {
    flex-wrap: wrap;
    height: auto;
    padding-block: 0.35rem;
  }

  .anatomy :global(.tree-row[aria-selected="true"] .tree-buttons) {
    flex-basis: 100%;
    margin-top: 0.3rem;
  }
}
