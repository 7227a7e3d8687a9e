<!doctype html>
<html lang="en">
<head>
  <meta charset="utf-8">
  <meta name="viewport" content="width=device-width, initial-scale=1">
  <meta name="description" content="Sort a herd into groups, and plan the passes through a three-way gate.">
  <link rel="icon" href="/icon.svg">
  <title>Aparte: cattle sorting gate rules</title>
  %SCRIPTS%
  %STYLES%
</head>
<body></body>
</html>
