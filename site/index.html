<!doctype html>
<html lang="en">
<head>
  <meta charset="utf-8">
  <meta name="viewport" content="width=device-width, initial-scale=1">
  <title>Pleats from a Profile</title>
  <meta name="description" content="Bend a side view into a leaf, a vault or a lampshade, and print the crease pattern that folds it.">
  %SCRIPTS%
  %STYLES%
</head>
<body></body>
</html>
