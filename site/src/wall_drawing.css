/* The zoom buttons sit in this padding, clear of the paintings. */
.wall { padding-bottom: 2.75rem }

svg { display: block; width: 100%; max-height: 75dvh }
.pillar, .trim { fill: var(--palm) }
.plaster { fill: var(--plaster) }
.floor { fill: #9c4a2b }
.measure { fill: none; stroke: #fff3e0 }
.length { fill: #fff3e0; font-weight: 600 }
.frame { fill: none; stroke: light-dark(#3a2a1c, #cdb88f) }
.place { fill: var(--foreground); font-weight: 600 }
