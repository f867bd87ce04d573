<!doctype html>
<html lang="en">
<head>
  <meta charset="utf-8">
  <meta name="viewport" content="width=device-width, initial-scale=1">
  <title>Wet Weather Venue Register</title>
  <meta name="description" content="Made-up wedding venues, checked for whether the whole day still works in the rain.">
  %SCRIPTS%
  %STYLES%
</head>
<body></body>
</html>
