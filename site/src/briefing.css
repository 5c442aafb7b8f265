p { margin: 0; text-align: center; text-wrap: balance }
#aim { margin-top: 0.15rem; color: var(--soft-ink) }

@media (width < 56rem) {
  p { font-size: 0.85rem }
}
