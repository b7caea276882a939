<!doctype html>
<html lang="en" class="dark">
<head>
  <meta charset="utf-8">
  <meta name="viewport" content="width=device-width, initial-scale=1">
  <meta name="description" content="Move the pegs of a scale while a song plays, and hear its melody and chords refitted.">
  <title>Same Tune, Different Scale</title>
  %SCRIPTS%
  %STYLES%
</head>
<body></body>
</html>
