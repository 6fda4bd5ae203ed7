.tools {
  display: flex;
  flex-wrap: wrap;
  align-items: center;
  gap: 0.25rem;
}

small { color: var(--muted-foreground) }

small, .link { font-size: 0.8rem }

.swatch {
  width: 0.85rem;
  height: 0.85rem;
  border-radius: 3px;
  box-shadow: inset 0 0 0 1px color-mix(in oklab, var(--foreground) 25%, transparent);
}

.swatch.mark-busy { background: var(--background) }

.canvas {
  cursor: crosshair;
  touch-action: none;
}

.marked {
  margin-inline: 1px 2px;
  padding-top: 2px;
  border-radius: 3px;
  overflow: hidden;
  text-align: center;
}

/* A phone's columns are too narrow for the times. */
@media (width < 36rem) {
  .marked { color: transparent }
}
