<!doctype html>
<html lang="en">
<head>
  <meta charset="utf-8">
  <meta name="viewport" content="width=device-width, initial-scale=1">
  <title>Measuring a Warm Part</title>
  <meta name="description" content="What a freshly machined diameter will measure once it cools, and whether to take the last cut now or wait.">
  %SCRIPTS%
  %STYLES%
</head>
<body></body>
</html>
