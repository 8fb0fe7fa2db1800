<style>
text { font-family: Arial, Helvetica, "Liberation Sans", sans-serif; fill: #26221e }
path { fill: none }
.paper { fill: #fffdf9 }
.divider { stroke: #ddd5c7 }
.branch { stroke: #a59c90; stroke-width: 1.3; stroke-linejoin: round }
.dish rect { fill: #33302b }
.dish text { fill: #fff }
.group .box { fill: #ece5d8 }
.option .box { fill: #fff; stroke: #7d7468; stroke-width: 1.2 }
.caption text { fill: #655d52 }
.impossible .box { fill: #fdeeec; stroke: #c5281c; stroke-width: 1.8 }
.impossible text { stroke: #fdeeec; stroke-width: 4; stroke-linejoin: round; paint-order: stroke }
.impossible .caption text { fill: #b01f14 }
.cross { stroke: #e8837b; stroke-width: 2.2; stroke-linecap: round }
.unavoidable .box { fill: #ffd877; stroke: #a86400; stroke-width: 2.6 }
.implied .box { fill: #fff2cf; stroke: #a86400; stroke-width: 1.6 }
.unavoidable .caption text, .implied .caption text { fill: #6e4100 }
.undecided .box { fill: #efeafa; stroke: #6b54b0; stroke-dasharray: 4 3 }
.undecided .caption text { fill: #57419b }
.wedge { fill: #d8cfbf }
.arc { stroke: #33302b; stroke-width: 2; stroke-linecap: round }
.picks rect { fill: #fff; stroke: #33302b }
.picks.narrowed rect { fill: #ffe9b3; stroke: #a86400 }
.picks.undecided rect { fill: #efeafa; stroke: #6b54b0; stroke-dasharray: 3 2 }
.picks.never-offered rect { fill: #fdeeec; stroke: #c5281c }
.rule { color: #6f8296 }
.rule .gap { stroke: #fffdf9; stroke-width: 7 }
.rule .wire { stroke: currentColor; stroke-width: 1.4 }
.rule.excludes .wire { stroke-dasharray: 6 4 }
.rule .end { fill: currentColor }
.rule rect { fill: #fff; stroke: currentColor }
.rule.suspected { color: #6b54b0 }
.rule.suspected rect { fill: #efeafa; stroke-dasharray: 3 2 }
.rule.forces { color: #b86e00 }
.rule.forbids { color: #c5281c }
.forces .wire, .forbids .wire { stroke-width: 2.6 }
.forces rect, .forbids rect { fill: currentColor }
.forces text, .forbids text { fill: #fff }
</style>
