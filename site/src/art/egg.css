.shadow { fill: #17324a22 }
.eggshell { fill: #fffaf0; stroke: #d8c9ac; stroke-width: 2.5; stroke-linejoin: round }
.freckles { stroke: #e2d4b8; stroke-width: 6; stroke-linecap: round }
