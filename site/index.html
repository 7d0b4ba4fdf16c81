<!doctype html>
<html lang="en">
<head>
  <meta charset="utf-8">
  <meta name="viewport" content="width=device-width, initial-scale=1">
  <title>Which Spares to Stock</title>
  <meta name="description" content="Find the cheapest fix for each fault of a vaccine refrigerator, and the spares that each site should keep.">
  %SCRIPTS%
  %STYLES%
</head>
<body></body>
</html>
