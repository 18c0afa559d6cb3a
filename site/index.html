<!doctype html>
<html lang="en">
<head>
  <meta charset="utf-8">
  <meta name="viewport" content="width=device-width, initial-scale=1">
  <title>The Shortest Mochi Cut</title>
  <meta name="description" content="Divide a slab of rice cake into ordered portions, with as little cutting as you can.">
  %SCRIPTS%
  %STYLES%
</head>
<body></body>
</html>
