<!doctype html>
<html lang="en">
<head>
  <meta charset="utf-8">
  <meta name="viewport" content="width=device-width, initial-scale=1">
  <title>The Sphinx’s Wall</title>
  <meta name="description" content="A logic puzzle. Every tile says which others lie. Shade the liars until the wall agrees with itself.">
  %SCRIPTS%
  %STYLES%
</head>
<body></body>
</html>
