<style>
html, body { margin: 0 }
.page > svg { display: block }
.command { font-family: "Courier New", "Liberation Mono", monospace; font-size: 19px }
.poured { stroke: #fff; stroke-opacity: .5; stroke-width: 1 }
.wrong { fill: #b5372e }
.display { font-size: 60px }
@media screen {
  body { background: #d5d0c6 }
  .page { width: 210mm; margin: 8mm auto; background: #fff }
}
/* A page is as tall as the paper, whatever that is, and its picture shrinks to fit. */
@media print {
  html, body, .page { height: 100% }
  .page { break-inside: avoid; overflow: hidden }
  .page + .page { break-before: page }
}
</style>
