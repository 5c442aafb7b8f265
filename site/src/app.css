header {
  display: flex;
  align-items: center;
  gap: 0.4rem;
  max-width: 80rem;
  height: var(--header-height);
  margin-inline: auto;
  padding-inline: 1.5rem;
}

h1 { margin: 0 auto 0 0; font-size: 1.6rem; font-weight: 600; letter-spacing: 0 }
nav { display: flex; align-items: center; gap: 0.15rem }
#level { white-space: nowrap }
