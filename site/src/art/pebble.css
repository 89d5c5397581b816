.pebble-red { --stone: #e5533f; --shade: #a52f22; --marks: #ffd9cf }
.pebble-blue { --stone: #3a80dc; --shade: #1f4f99; --marks: #cfe5ff }
.pebble-gold { --stone: #f7c437; --shade: #b9830f; --marks: #a8730a }
.pebble-green { --stone: #47ab62; --shade: #26713c; --marks: #d8f6d9 }
.pebble-black { --stone: #3b424f; --shade: #171b23; --marks: #dde3ec }

.underside { fill: var(--shade) }
.stone { fill: var(--stone); stroke: var(--shade); stroke-width: 2 }
.markings, .shine { fill: none; stroke-linecap: round }
.markings { stroke: var(--marks); stroke-width: 6 }
.pebble-red .markings { stroke-width: 11 }
.shine { stroke: #fff; stroke-width: 6; opacity: 0.45 }
