#page-map { width: 9rem; height: 9rem; overflow: visible }
#page-map * { vector-effect: non-scaling-stroke }
#page-map .paper { fill: #fffdf8; stroke: #4a443c; stroke-width: 1 }
#page-map .creases { fill: none; stroke: #b9b0a2; stroke-width: 0.5 }
#page-map rect { fill: #1a964114; stroke: #1a9641; stroke-width: 1 }
