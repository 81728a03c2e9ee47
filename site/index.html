<!doctype html>
<html lang="en">
<head>
  <meta charset="utf-8">
  <meta name="viewport" content="width=device-width, initial-scale=1">
  <title>Stairs Made of Drips</title>
  <meta name="description" content="Climb an invisible tower by watching where the water splashes.">
  <meta name="theme-color" content="#06121c">
  <link rel="icon" href="/icon.svg">
  %SCRIPTS%
  %STYLES%
</head>
<body></body>
</html>
