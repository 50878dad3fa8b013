.welcome { display: grid; justify-items: center; gap: 1rem; padding-top: 3vh }
h1, p { margin: 0; text-align: center }
.pictures { display: flex; align-items: center; gap: .9rem; margin-bottom: .5rem }
svg { width: 4.5rem; height: 5.75rem; border: 3px solid #3a2a1c; box-shadow: 0 3px 8px #0003 }
svg:nth-child(2) { width: 9.5rem; height: 7.5rem }
