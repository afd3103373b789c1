<!doctype html>
<html lang="en">
<head>
  <meta charset="utf-8">
  <meta name="viewport" content="width=device-width, initial-scale=1">
  <title>Which Jón Is This</title>
  <meta name="description" content="Mark the people in a farm's old records, and gather their mentions into individuals.">
  %SCRIPTS%
  %STYLES%
</head>
<body></body>
</html>
