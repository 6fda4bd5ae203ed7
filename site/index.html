<!doctype html>
<html lang="en">
<head>
  <meta charset="utf-8">
  <meta name="viewport" content="width=device-width, initial-scale=1">
  <title>Find a Meeting Time</title>
  <meta name="description" content="Brush in when people are free, and see the best times to meet across time zones.">
  %SCRIPTS%
  %STYLES%
</head>
<body></body>
</html>
