.crack { fill: none; stroke: var(--glow); stroke-linejoin: round; filter: blur(9px); animation: arrive 0.7s ease-in; }

.spill { stop-color: var(--glow); }
.leak, .haze { animation: arrive 0.3s; }
.slit { fill: color-mix(in srgb, var(--glow) 45%, #fff); }
.note { fill: color-mix(in srgb, var(--glow) 60%, #fff); opacity: 0; animation: drift 2.2s ease-out infinite; }

.pile { fill: none; stroke: #b3343c; stroke-width: 16; stroke-linejoin: round; }
.stitches { fill: none; stroke: #f3c9bd; stroke-width: 1.5; stroke-dasharray: 6 6; }
.planned-felt .pile { opacity: 0.25; }

#ear { transition: translate 0.09s linear; }
.ring { fill: #0005; stroke: var(--glow); stroke-width: 2; transition: r 0.15s; }
.skin { fill: #efb996; stroke: #7a4428; stroke-width: 1.5; }
.fold { fill: none; stroke: #b06e4b; stroke-width: 2.2; stroke-linecap: round; }

@keyframes arrive {
  from { opacity: 0; }
}

@keyframes drift {
  15% { opacity: 1; }
  to { translate: var(--to); }
}
