<!doctype html>
<html lang="en">
<head>
  <meta charset="utf-8">
  <meta name="viewport" content="width=device-width, initial-scale=1">
  <title>Walk Slowly, Keep Going</title>
  <meta name="description" content="Shepherd pedestrians through a river of scooters.">
  <meta name="theme-color" content="#12101c">
  <link rel="icon" href="/hat.svg">
  %SCRIPTS%
  %STYLES%
</head>
<body></body>
</html>
