<!doctype html>
<html lang="en">
<head>
  <meta charset="utf-8">
  <meta name="viewport" content="width=device-width, initial-scale=1">
  <title>Who Uses This Stretch</title>
  <meta name="description" content="A toll road dashboard. Click a stretch to see who crosses it, where their tolls go, and when to close it.">
  %SCRIPTS%
  %STYLES%
</head>
<body></body>
</html>
