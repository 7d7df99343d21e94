<!doctype html>
<html lang="en">
<head>
  <meta charset="utf-8">
  <meta name="viewport" content="width=device-width, initial-scale=1">
  <meta name="description" content="Flute kites hum a chord above a rice field. Swing them around each other to turn it into another.">
  <link rel="icon" href="/kite.svg">
  <title>Chords on a Kite String</title>
  %SCRIPTS%
  %STYLES%
</head>
<body></body>
</html>
