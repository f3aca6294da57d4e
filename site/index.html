<!doctype html>
<html lang="en">
<head>
  <meta charset="utf-8">
  <meta name="viewport" content="width=device-width, initial-scale=1">
  <title>Green With Envy</title>
  <meta name="description" content="A puzzle game about pucks, neighbors and one new lawn mower.">
  %SCRIPTS%
  %STYLES%
</head>
<body></body>
</html>
