<style>
text { font: 14px "Helvetica Neue", Helvetica, Arial, "Liberation Sans", sans-serif; fill: #23303f; white-space: pre }
.code, .lock text, .tag text { font-family: "DejaVu Sans Mono", Menlo, Consolas, monospace; font-size: 13px }
.title { font-size: 28px; font-weight: bold }
.heading { font-size: 18px; font-weight: bold }
.strong { font-weight: bold }
.quiet { fill: #5f6c7b }
.center, .lock text, .tag text { text-anchor: middle }
.end { text-anchor: end }
.paper { fill: #f6f4ef }
.panel { fill: #fff; stroke: #dcd8ce }
.band { fill: #f3f5f8 }
.caveats { fill: #fff6dc; stroke: #e8cf8a }
.lock rect { fill: #fff; stroke: #46566a; stroke-width: 1.4 }
.lock text { font-weight: bold }
.lock.large text { font-size: 15px }
.lock.dangerous rect { fill: #fdebe8; stroke: #c8321f; stroke-width: 2 }
.lock.protected rect { fill: #e3f4f1; stroke: #0b7d6e; stroke-width: 2 }
.lock.long rect { fill: #fff6dc; stroke: #a86a00; stroke-width: 2 }
.arrow { fill: none; stroke: #8593a5; stroke-width: 1.4; marker-end: url(#orderly) }
.arrow.dangerous { stroke: #c8321f; stroke-width: 2.4; marker-end: url(#dangerous) }
.arrow.protected { stroke: #0b7d6e; stroke-width: 2.4; stroke-dasharray: 7 4; marker-end: url(#protected) }
.arrow.long { stroke: #a86a00; stroke-width: 2.4; stroke-dasharray: 2 3; marker-end: url(#long) }
.tag rect { fill: #fff; stroke: #b9c2ce }
.tag text { font-size: 11px; fill: #46566a }
.tag.dangerous rect, .ink.dangerous { fill: #c8321f; stroke: none }
.tag.protected rect, .ink.protected { fill: #0b7d6e; stroke: none }
.tag.long rect, .ink.long { fill: #a86a00; stroke: none }
.tag.dangerous text, .tag.protected text, .tag.long text { fill: #fff; font-weight: bold }
.wash.dangerous { fill: #fdf1ef }
.wash.protected { fill: #ecf7f5 }
.fence { fill: none; stroke: #0b7d6e; stroke-width: 1.5 }
</style>
<defs>
<marker id="orderly" markerUnits="userSpaceOnUse" markerWidth="9" markerHeight="8" refX="1" refY="4" orient="auto"><path d="M0 0L9 4L0 8z" fill="#8593a5"/></marker>
<marker id="dangerous" markerUnits="userSpaceOnUse" markerWidth="11" markerHeight="11" refX="3" refY="5.5" orient="auto"><path d="M0 0L11 5.5L0 11z" fill="#c8321f"/></marker>
<marker id="protected" markerUnits="userSpaceOnUse" markerWidth="11" markerHeight="11" refX="3" refY="5.5" orient="auto"><path d="M0 0L11 5.5L0 11z" fill="#0b7d6e"/></marker>
<marker id="long" markerUnits="userSpaceOnUse" markerWidth="11" markerHeight="11" refX="3" refY="5.5" orient="auto"><path d="M0 0L11 5.5L0 11z" fill="#a86a00"/></marker>
</defs>
