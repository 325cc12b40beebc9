<style>
text { font: 14px sans-serif; fill: #0b2545 }
polyline { fill: none; stroke-linejoin: round }
.title { font-size: 20px; font-weight: bold }
.small, .tag { font-size: 12px }
.tag { text-anchor: middle }
.boat { fill: #fff; font-weight: bold }
.grid { stroke: #0b2545; stroke-opacity: .12 }
.seen, .report { fill: none; stroke: #0b2545; stroke-opacity: .6; stroke-dasharray: 6 4 }
.report { stroke-dasharray: 2 3 }
.area { stroke-dasharray: 8 4 }
.sweep { stroke-width: 1.5 }
.drift { stroke-width: 2.5 }
.dinghy { fill: #fff; stroke: #111; stroke-width: 3 }
</style>
