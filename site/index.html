<!doctype html>
<html lang="en">
<head>
  <meta charset="utf-8">
  <meta name="viewport" content="width=device-width, initial-scale=1">
  <title>Decibels at the Roadside</title>
  <meta name="description" content="A mental arithmetic drill that builds decibel answers from easy hops.">
  %SCRIPTS%
  %STYLES%
</head>
<body></body>
</html>
