<!doctype html>
<html lang="en">
<head>
  <meta charset="utf-8">
  <meta name="viewport" content="width=device-width, initial-scale=1">
  <title>Crank If You Dare</title>
  <meta name="description" content="A bluffing game on a jack-in-the-box. Rig one note of the tune, and crank as far as you dare.">
  <meta name="theme-color" content="#5e1224">
  <link rel="icon" href="/icon.svg">
  %SCRIPTS%
  %STYLES%
</head>
<body></body>
</html>
