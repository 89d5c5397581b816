<!doctype html>
<html lang="en">
<head>
  <meta charset="utf-8">
  <meta name="viewport" content="width=device-width, initial-scale=1">
  <title>The Penguins' Pebble Truce</title>
  <meta name="description" content="Cut a ring of pebbles in a few places, so that every penguin gets the same.">
  %SCRIPTS%
  %STYLES%
</head>
<body></body>
</html>
