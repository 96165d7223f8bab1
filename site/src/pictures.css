.swatch { flex: none; width: var(--swatch-size, 1.25rem); height: var(--swatch-size, 1.25rem); --metal: #4a4f58; --teeth: #4a4f58 }
.swatch.matching { color: transparent; border-radius: 50%; background: conic-gradient(#b3312c, #e9c731, #566b3c, #25386b, #b3312c) }
.backing { fill: #e4e1da }
.outlined { stroke: color-mix(in srgb, var(--foreground) 35%, transparent); stroke-width: 2 }
.stitches { fill: none; stroke: #9999; stroke-width: 2.5; stroke-dasharray: 7 5 }
.shine { fill: none; stroke: #fffb; stroke-width: 4; stroke-linecap: round }
.hardware { fill: var(--metal); fill-rule: evenodd; stroke: #0006; stroke-linejoin: round }
.cord { fill: none; stroke: #33353a; stroke-width: 6; stroke-linejoin: round }

.teeth { fill: none; stroke: var(--teeth); stroke-width: 15; stroke-dasharray: var(--tooth) calc(var(--tooth) + 2px) }
.teeth.lower { stroke-dashoffset: calc(var(--tooth) + 1px) }
.seam { fill: none; stroke-width: 2 }
.metal { --tooth: 4.5px }
.molded { --tooth: 8.5px }
.molded .teeth { stroke-width: 18 }
.coil .teeth { stroke-width: 9; stroke-dasharray: 3 2; stroke-dashoffset: 0 }
.coil .teeth.lower { stroke-dashoffset: 2.5 }
.concealed .teeth { stroke: none }
.concealed .seam { stroke: #0009 }

.zipper { display: block; flex: none; width: 100%; border-radius: var(--radius); background: #e9e5dc; --teeth: color-mix(in srgb, var(--tape) 72%, #c8c8c8) }
.zipper.metal { --teeth: var(--metal) }
.zipper .tape { fill: none; stroke: var(--tape); stroke-width: 42; transition: stroke 0.2s }
.zipper .stitches { stroke-width: 1.2 }
.zipper .teeth { filter: drop-shadow(0 0 0.7px #000c) }
.zipper .slider { filter: drop-shadow(1px 2px 2px #0007) }
.zipper .hardware { transition: fill 0.2s }
