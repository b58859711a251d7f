<!doctype html>
<html lang="en">
<head>
  <meta charset="utf-8">
  <meta name="viewport" content="width=device-width, initial-scale=1">
  <title>Shipping Rate Rule Builder</title>
  <meta name="description" content="Write a small shop's packing and pricing clauses, and see how sample orders would ship.">
  %SCRIPTS%
  %STYLES%
</head>
<body></body>
</html>
