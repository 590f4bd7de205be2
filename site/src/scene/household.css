.cushion { fill: #7d2f3a; stroke: #0005; stroke-width: 2; }
.fur { fill: #e0954a; stroke: #8a4d1c; stroke-width: 1.5; stroke-linejoin: round; }
.tail { fill: none; stroke: #d2853c; stroke-width: 9; stroke-linecap: round; transform-origin: 32px -8px; }
.lid { fill: none; stroke: #4d2a10; stroke-width: 1.5; stroke-linecap: round; }
.eye { fill: #f5f3c4; }
.pupil { fill: #1d1208; }
.head { translate: -26px -26px; }
#cat * { transition: translate 0.6s, rotate 0.6s, scale 0.6s; }

.appalled .head { translate: -28px -38px; }
.appalled .back { scale: 1 1.25; }
.appalled .left-ear { rotate: -38deg; }
.appalled .right-ear { rotate: 38deg; }
.appalled .tail { animation: lash 0.5s ease-in-out infinite alternate; }

.asleep .head { translate: -26px -14px; rotate: -12deg; }
.asleep .back { scale: 1 0.85; }
.asleep .tail { rotate: 70deg; }
.snore { fill: #fff4d8; font: italic bold 18px var(--font-heading); animation: snore 3s ease-out infinite; }

.picture { rotate: 3deg; animation: rattle calc(var(--beat) / 2) ease-out infinite; }
.string { fill: none; stroke: #c9b995; stroke-width: 1.5; }
.mount { fill: #e6d9b8; stroke: #4d2f1a; stroke-width: 9; }
.sampler { fill: none; stroke: #a34a52; stroke-width: 3; stroke-dasharray: 3 4; }
.picture text { fill: #7d2f3a; font: italic bold 21px var(--font-heading); text-anchor: middle; }
.nail { fill: #c9b995; }

@keyframes lash {
  to { rotate: -22deg; }
}

@keyframes snore {
  to { translate: 8px -18px; opacity: 0; }
}

@keyframes rattle {
  30% { rotate: calc(3deg + var(--shake)); }
}
