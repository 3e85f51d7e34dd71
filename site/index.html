<!doctype html>
<html lang="en" class="dark">
<head>
  <meta charset="utf-8">
  <meta name="viewport" content="width=device-width, initial-scale=1">
  <title>Who Crossed the Riverbed</title>
  <meta name="description" content="A puzzle. Lay walking patterns over fossil footprints until every print belongs to one animal's trail.">
  <meta name="theme-color" content="#12333a">
  <link rel="icon" href="/icon.svg">
  %SCRIPTS%
  %STYLES%
</head>
<body></body>
</html>
