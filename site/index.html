<!doctype html>
<html lang="en">
<head>
  <meta charset="utf-8">
  <meta name="viewport" content="width=device-width, initial-scale=1">
  <title>How to Count This Bin</title>
  <meta name="description" content="Compare three ways to count a bin of small parts, and see the unit value at which a slower one becomes worthwhile.">
  <link rel="icon" href="/icon.svg">
  %SCRIPTS%
  %STYLES%
</head>
<body></body>
</html>
