.open-file {
  display: inline-flex;
  position: relative;
  align-items: center;
  justify-content: center;
}

/* The field covers its icon unseen, so that it takes the click and the keyboard's focus. */
.open-file input {
  position: absolute;
  inset: 0;
  width: 100%;
  min-width: 0;
  height: 100%;
  opacity: 0;
  cursor: pointer;
}

.open-file:has(:focus-visible) { outline: 2px solid var(--ring) }
