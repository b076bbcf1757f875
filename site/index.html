<!doctype html>
<html lang="en">
<head>
  <meta charset="utf-8">
  <meta name="viewport" content="width=device-width, initial-scale=1">
  <title>Parades at the Crossroads</title>
  <meta name="description" content="A puzzle of tempos and gaps. Add a few pauses, so that parades thread through each other at every crossing.">
  %SCRIPTS%
  %STYLES%
</head>
<body></body>
</html>
