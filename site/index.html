<!doctype html>
<html lang="en">
<head>
  <meta charset="utf-8">
  <meta name="viewport" content="width=device-width, initial-scale=1">
  <title>Sheep Will Not Move</title>
  <link rel="icon" href="/sheep.svg">
  %SCRIPTS%
  %STYLES%
</head>
<body></body>
</html>
