<!doctype html>
<html lang="en">
<head>
  <meta charset="utf-8">
  <meta name="viewport" content="width=device-width, initial-scale=1">
  <title>Passing on the Plank</title>
  <meta name="description" content="A logic puzzle: work out how hikers got past each other on a cliff walkway with only a few niches.">
  <link rel="icon" href="/hat.svg">
  %SCRIPTS%
  %STYLES%
</head>
<body></body>
</html>
