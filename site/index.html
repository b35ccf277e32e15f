<!doctype html>
<html lang="en">
<head>
  <meta charset="utf-8">
  <meta name="viewport" content="width=device-width, initial-scale=1">
  <title>Inside the Soup Hat</title>
  <meta name="description" content="A hat feeds soup to its wearer's ear. Work out its hidden rods, and move one pivot to serve dinner.">
  <link rel="icon" href="/icon.svg">
  %SCRIPTS%
  %STYLES%
</head>
<body></body>
</html>
