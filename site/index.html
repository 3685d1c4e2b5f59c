<!doctype html>
<html lang="en">
<head>
  <meta charset="utf-8">
  <meta name="viewport" content="width=device-width, initial-scale=1">
  <title>Flip the Mosaic</title>
  <meta name="description" content="Slap a sliding sheet of tiles onto a wall. It lands mirrored, and the wall keeps every mistake.">
  <link rel="icon" href="/icon.svg">
  %SCRIPTS%
  %STYLES%
</head>
<body></body>
</html>
