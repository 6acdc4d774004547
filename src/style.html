<style>
text { font: 12px "Liberation Sans", Helvetica, Arial, sans-serif; fill: #2b2926 }
.name, .heading { font: bold 17px Georgia, "Liberation Serif", serif }
.page { font-size: 11px }
.note { fill: #6b655c }
.paper { fill: #faf7f0 }
.field { fill: #ffffff }
.border { fill: none; stroke: #8d867a }
.rule { stroke: #ece7dc }
.tick { stroke: #8d867a }
.unmatched { fill: #e8e1d2 }
.matched { fill: #6485a6 }
.illegible { fill: #4d4a45 }
.bar { pointer-events: none }
.band { opacity: .13 }
.stroke { fill: none; stroke-width: 2.5; stroke-linecap: round; vector-effect: non-scaling-stroke }
.stroke.in_order { stroke: #1c3a5e }
.stroke.moved { stroke: #d27a00 }
.stroke.repeated { stroke: #8347ad }
.stroke.parallel { stroke: #9fb2c4; stroke-width: 1.5 }
.omission { color: #c0392b }
.move { color: #c26f00 }
.repeat { color: #8347ad }
.divergence { color: #1d8578 }
.unreadable { color: #6b655c }
.guide { fill: currentColor; opacity: .1 }
.mark { fill: currentColor; fill-opacity: .15; stroke: currentColor; stroke-dasharray: 3 2 }
.leader { stroke: currentColor }
.tag { fill: #ffffff; stroke: currentColor }
.badge { fill: currentColor }
.number { fill: #ffffff; font-size: 11px; font-weight: bold }
.kind { fill: currentColor; font-weight: bold }
.small { font-size: 11px }
.incipit { font: italic 12px Georgia, "Liberation Serif", serif; fill: #6b655c }
</style>
