.cellar { fill: #1d1226; }
.mortar { fill: none; stroke: #fff; stroke-width: 1.5; opacity: 0.08; }
.haze { stop-color: var(--glow); }
.slab { fill: #1a1020; opacity: 0.55; }
.beam { fill: #fff; opacity: 0.09; }
.banner { fill: #efe4cb; }
text { fill: #241428; font-family: var(--font-heading); font-weight: bold; text-anchor: middle; }

.wire { fill: none; stroke: #0a060d; stroke-width: 2; }
.fairy { fill: #ffe9a8; }
.tread { fill: #33201c; stroke: color-mix(in srgb, var(--glow) 35%, #33201c); stroke-width: 2; }
.handrail { fill: none; stroke: #21130f; stroke-width: 8; stroke-linejoin: round; }

.body, .hair { fill: #140b1a; }
.face { fill: color-mix(in srgb, var(--glow) 25%, #c79472); }
.limb { fill: none; stroke: #140b1a; stroke-width: 6; stroke-linecap: round; stroke-linejoin: round; }
.leg { stroke-width: 11; }
.instrument { fill: #e8b04a; stroke: #140b1a; stroke-width: 1.5; }
.neck { stroke: #efe4cb; stroke-width: 4; stroke-linecap: round; }
.hardware { fill: none; stroke: #b9b2c4; stroke-width: 2; }
.cymbal { fill: #f4d67c; }
.drumhead { fill: #efe4cb; stroke: #e8b04a; stroke-width: 5; }
.ivories { stroke: #fff; stroke-width: 6; stroke-dasharray: 4 1.5; }

/* Everyone moves at the song's own tempo. */
.nod { animation: nod var(--beat) ease-in-out infinite; }
.strike { animation: strike var(--beat) ease-in infinite; }
.pulse, .fairy { animation: pulse calc(2 * var(--beat)) ease-in-out infinite; }
.offbeat { animation-delay: calc(var(--beat) / -2); }

@keyframes nod {
  50% { translate: 0 4px; rotate: 2deg; }
}

@keyframes strike {
  50% { rotate: 22deg; }
}

@keyframes pulse {
  50% { opacity: 0.7; }
}
