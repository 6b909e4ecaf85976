.vial { display: block; width: 100%; stroke-linecap: round }
.glass { fill: light-dark(#f6f9f9, #ffffff14); stroke: #8d9b9b; stroke-width: 1.5 }
.fluid { fill: var(--fluid); opacity: 0.85; transition: fill 0.8s }
.cap { fill: light-dark(#2d3b3c, #667877) }
.ribs { stroke: #ffffff40; stroke-width: 1.5 }
.shine { stroke: #ffffff90; stroke-width: 2 }
.tissue { fill: #f4dcc4; stroke: #9a6f52; stroke-width: 0.7 }
.tissue.black { fill: #171412; stroke: none }
.tape { fill: #fffdf4; stroke: #8d9b9b; stroke-width: 0.7 }
.writing { stroke: #222; stroke-width: 1.5 }
text { fill: #222; font: 700 13px var(--font-label); text-anchor: middle }
