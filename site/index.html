<!doctype html>
<html lang="en">
<head>
  <meta charset="utf-8">
  <meta name="viewport" content="width=device-width, initial-scale=1">
  <title>Find It in the Stars</title>
  <meta name="description" content="Draw any little figure, and find the stars that make it best.">
  <meta name="theme-color" content="#080d26">
  <link rel="icon" href="/icon.svg">
  %SCRIPTS%
  %STYLES%
</head>
<body></body>
</html>
