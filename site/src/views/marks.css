.marks { pointer-events: none; }
.clue { fill: #fff; fill-opacity: 0.22; stroke: #fff; stroke-width: 3.5; animation: beckon 0.6s 6 alternate; }
@keyframes beckon { to { stroke-width: 10; stroke-opacity: 0.5; } }
.cursor { fill: none; stroke: #1a1208; stroke-width: 4; stroke-linecap: round; filter: drop-shadow(0 0 1.5px #fff); }
.contested { fill: none; stroke: #1a1208; stroke-width: 3; stroke-dasharray: 5 4; }
