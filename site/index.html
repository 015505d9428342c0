<!doctype html>
<html lang="en">
<head>
  <meta charset="utf-8">
  <meta name="viewport" content="width=device-width, initial-scale=1">
  <title>The Flute Kite’s Tune</title>
  <meta name="description" content="Swoop a kite fitted with bamboo flutes through the evening wind, and play a melody in the sky.">
  %SCRIPTS%
  %STYLES%
</head>
<body></body>
</html>
