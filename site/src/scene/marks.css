.mark path { fill: none; stroke: currentColor; stroke-width: 2.8; stroke-linecap: round; }
.mark text { fill: currentColor; font: bold 16px sans-serif; text-anchor: middle; dominant-baseline: central; }
