<!doctype html>
<html lang="en">
<head>
  <meta charset="utf-8">
  <meta name="viewport" content="width=device-width, initial-scale=1">
  <title>It Was the Chair</title>
  <meta name="description" content="Excuse one embarrassing noise at dinner, and then keep your story standing until dessert.">
  <link rel="icon" href="/chair.svg">
  %SCRIPTS%
  %STYLES%
</head>
<body></body>
</html>
