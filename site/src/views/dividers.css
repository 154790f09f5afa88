.seam {
  position: absolute;
  left: calc(var(--x) * var(--px) - 3px);
  top: calc(var(--y) * var(--px) - 3px);
  width: calc(var(--across) * var(--px) + 6px);
  height: calc(var(--down) * var(--px) + 6px);
  border-radius: 3px;
  outline: none;
  cursor: col-resize;
}

.seam[aria-orientation="horizontal"] { cursor: row-resize; }
.seam:is(:hover, :focus-visible, .dragging) { background: var(--primary); }

/* This grip shows that the line can be dragged. */
.seam::after {
  content: "";
  position: absolute;
  left: 50%;
  top: 50%;
  width: 6px;
  height: 28px;
  border-radius: 3px;
  background: var(--bezel);
  translate: -50% -50%;
}

.seam[aria-orientation="horizontal"]::after { rotate: 90deg; }
