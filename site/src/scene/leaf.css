.wood { fill: #7d4a29; stroke: #2c170b; stroke-width: 1; stroke-linejoin: round; }
.grain { fill: none; stroke: #3a1e0c; stroke-width: 1.4; opacity: 0.22; }
.panel { fill: #0000002b; stroke: #3d200e; stroke-width: 3; }
.lit-bevel { fill: none; stroke: #a56d41; stroke-width: 3; }
.field { fill: #ffcf9a1f; stroke: #3d200e80; stroke-width: 1.5; }
.fresh-wood { fill: none; stroke: #dcae74; stroke-width: 5; }
.brass { fill: #b98d36; stroke: #4d3610; stroke-width: 1.2; }
.knob { fill: #ecc869; stroke: #6d4d15; stroke-width: 1.2; }
.knuckle { stroke: #4d3610; stroke-width: 1.2; }
.shim { fill: #f0d29a; stroke: #6d4d25; stroke-width: 1; }
