<!doctype html>
<html lang="en">
<head>
  <meta charset="utf-8">
  <meta name="viewport" content="width=device-width, initial-scale=1">
  <title>Crank If You Dare</title>
  <meta name="description" content="A bluffing game on a jack-in-the-box. Rig one note of the tune, and crank as far as you dare.">
  %SCRIPTS%
  %STYLES%
</head>
<body></body>
</html>
