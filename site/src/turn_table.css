.turns { width: 54rem; max-width: calc(100vw - 1.5rem) }
header { display: flex; align-items: center; justify-content: space-between; margin-bottom: 0.8rem }
h2 { margin: 0; font-size: 1.5rem }
