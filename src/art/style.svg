<style>
/* A browser that forces dark colors would blacken the paper and the card, and leave the text dark. */
:root { color-scheme: only light }
@page { margin: 0 }
@media print { svg { width: 100%; height: 100% } }
text { font-family: "Times New Roman", "Liberation Serif", Times, serif; font-size: 16px; fill: #33302b }
/* The lines are measured for Times, whose 0 is half an em wide. This scales any other font to match. */
text { font-size-adjust: ch-width .5 }
.middle { text-anchor: middle }
.end { text-anchor: end }
.bold { font-weight: bold }
.italic { font-style: italic }
.title { font-size: 38px }
.large { font-size: 19px }
.small { font-size: 14px }
.quiet { fill: #6f6a61 }
.mark { font-size: 22px }
.block { stroke: #a9a397; stroke-width: 1 }
.marked { stroke: #57524a; stroke-width: 1.2 }
.iron { stroke: #fff; stroke-opacity: .5; stroke-width: 1 }
.border { stroke: #57524a; stroke-width: 1.6; stroke-linecap: round; fill: none }
.card { fill: #fff; stroke: #bdb7ab; stroke-width: .7; stroke-linejoin: round }
.shaded { fill: #dcd8ce }
.hollow { fill: #eae6dd; stroke: #a9a397 }
.score { stroke: #bdb7ab; stroke-width: .6; fill: none }
.shadow { fill: #4d4434; fill-opacity: .28 }
.figure { fill: #fff }
.figure, .coat { stroke: #7d776c; stroke-width: .6; stroke-linejoin: round }
.arms { stroke: #7d776c; stroke-width: 1.5; stroke-linecap: round; fill: none }
.icon { fill: #d6d4d0; stroke: #57524a; stroke-width: .9; stroke-linejoin: round; stroke-linecap: round }
.rule { stroke: #d5d0c6; stroke-width: 1; fill: none }
</style>
