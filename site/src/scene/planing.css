.stroke { fill: none; stroke: #6fe7ff; stroke-width: 7; }
.plane { transition: translate 0.08s linear; }
.handle { fill: #a5392a; stroke: #44130c; stroke-width: 1.2; }
.blade { fill: #dfe5ea; stroke: #59626b; stroke-width: 1; }
.sole { fill: #5a6875; stroke: #cfd8df; stroke-width: 1.5; stroke-linejoin: round; }
.curl { fill: none; stroke: #f3d39b; stroke-width: 3.5; stroke-linecap: round; }

.shaving { filter: drop-shadow(0 1px 0.5px #4a2c10); animation: fall 1.1s ease-in; }

@keyframes fall {
  from { translate: var(--from); rotate: -400deg; }
}
