<!doctype html>
<html lang="en">
<head>
  <meta charset="utf-8">
  <meta name="viewport" content="width=device-width, initial-scale=1">
  <title>The Dishwasher’s Pan Stacks</title>
  <meta name="description" content="A musical toy. Tuned pans pass through stacks, and washing up turns one melody into another.">
  <link rel="icon" href="/pan.svg">
  %SCRIPTS%
  %STYLES%
</head>
<body></body>
</html>
