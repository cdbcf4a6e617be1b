<!doctype html>
<html lang="en">
<head>
  <meta charset="utf-8">
  <meta name="viewport" content="width=device-width, initial-scale=1">
  <meta name="description" content="Unfolds a live coder’s rhythm string into exact beats.">
  <title>Rhythm Pattern Unfolded</title>
  %SCRIPTS%
  %STYLES%
</head>
<body></body>
</html>
