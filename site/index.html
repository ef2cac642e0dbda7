<!doctype html>
<html lang="en">
<head>
  <meta charset="utf-8">
  <meta name="viewport" content="width=device-width, initial-scale=1">
  <title>A Hundred Honest Sprinkles</title>
  <meta name="description" content="Paste a two-way table of counts, and get whole percentages whose rows, columns and total all add up.">
  <link rel="icon" href="/icon.svg">
  %SCRIPTS%
  %STYLES%
</head>
<body></body>
</html>
