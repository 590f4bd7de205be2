<!doctype html>
<html lang="en">
<head>
  <meta charset="utf-8">
  <meta name="viewport" content="width=device-width, initial-scale=1">
  <meta name="description" content="Shave and shim a door to fit its crooked frame, and hear the band downstairs fade.">
  <title>Plane the Basement Door</title>
  %SCRIPTS%
  %STYLES%
</head>
<body></body>
</html>
