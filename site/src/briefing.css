p { margin: 0; text-align: center; text-wrap: balance }
#aim { margin-top: 0.15rem; color: var(--soft-ink) }
