.swatch {
  display: inline-grid;
  place-items: center;
  width: 1.56em;
  height: 1.8em;
  background: var(--color);
  color: var(--night);
  font-weight: 700;
  vertical-align: middle;
  clip-path: polygon(50% 0, 100% 25%, 100% 75%, 50% 100%, 0 75%, 0 25%);
}

.blank { background: var(--cover-edge); color: var(--ink) }
