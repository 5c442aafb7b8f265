.standing { display: flex; align-items: center; gap: 0.6rem }
#give-up { margin-inline-start: auto }
