<!doctype html>
<html lang="en">
<head>
  <meta charset="utf-8">
  <meta name="viewport" content="width=device-width, initial-scale=1">
  <title>Shipping Box Lineup</title>
  <meta name="description" content="Choose the box sizes to stock, by trying your past orders in them and pricing the empty space.">
  %SCRIPTS%
  %STYLES%
</head>
<body></body>
</html>
