<!doctype html>
<html lang="en" class="dark">
<head>
  <meta charset="utf-8">
  <meta name="viewport" content="width=device-width, initial-scale=1">
  <meta name="description" content="A two-player card game where every card is a note, and you score chords from whatever is still echoing.">
  <meta name="theme-color" content="#0a1216">
  <link rel="icon" href="/icon.svg">
  <title>Cards in the Cistern</title>
  %SCRIPTS%
  %STYLES%
</head>
<body></body>
</html>
