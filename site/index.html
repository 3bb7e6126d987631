<!doctype html>
<html lang="en" class="dark">
<head>
  <meta charset="utf-8">
  <meta name="viewport" content="width=device-width, initial-scale=1">
  <title>Room to Spread Their Wings</title>
  <meta name="description" content="A logic puzzle. Work out when each fruit bat leaves its crowded roost, and which way its wings open.">
  <meta name="theme-color" content="#1b1745">
  <link rel="icon" href="/icon.svg">
  %SCRIPTS%
  %STYLES%
</head>
<body></body>
</html>
