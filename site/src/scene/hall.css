.paper { fill: var(--wall); }
.stripe, .sprig { fill: #fff; opacity: 0.07; }
.wainscot { fill: color-mix(in srgb, var(--wall) 68%, #000); }
.groove { fill: #000; opacity: 0.25; }
.rail { fill: color-mix(in srgb, var(--wall) 72%, #e9dcc0); stroke: #0005; stroke-width: 2; }
.floor { fill: #4b2f21; }
.joint { fill: none; stroke: #26150e; stroke-width: 2.5; }

.cord { stroke: #17120f; stroke-width: 3; }
.shade { fill: #c9913d; stroke: #7c5420; stroke-width: 1.5; }
.bulb { fill: #fff3cf; filter: drop-shadow(0 4px 14px #ffd98a); }

.dust-sheet { fill: #8c8471; stroke: #0003; stroke-width: 2; }
.timber { fill: #a8814f; stroke: #5b4021; stroke-width: 1.5; }
.screw { fill: #4a3a28; }

.casing { fill: #b3a488; stroke: #0006; stroke-width: 2; }
.beading { fill: #4a3f38; stroke: #d3c5a8; stroke-width: 2; }
.jamb { fill: #120c14; stroke: #241c1a; stroke-width: 5; stroke-linejoin: round; paint-order: stroke; }
