.pane-menu {
  display: grid;
  flex: none;
  place-content: center;
  width: calc(32 * var(--px));
  min-height: 0;
  margin-inline-start: auto;
  color: var(--muted-foreground);
  font-size: inherit;
  outline-offset: -2px;
  cursor: pointer;
}

.pane-menu:hover { color: var(--primary-text); }
