<!doctype html>
<html lang="en">
<head>
  <meta charset="utf-8">
  <meta name="viewport" content="width=device-width, initial-scale=1">
  <meta name="theme-color" content="#07070f">
  <meta name="description" content="Plant coils, steal arcs, and hear the chord change. A duel on one shared web of sparks.">
  <link rel="icon" href="/icon.svg">
  <title>Duel of Singing Coils</title>
  %SCRIPTS%
  %STYLES%
</head>
<body></body>
</html>
