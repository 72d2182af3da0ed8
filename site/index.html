<!doctype html>
<html lang="en">
<head>
  <meta charset="utf-8">
  <meta name="viewport" content="width=device-width, initial-scale=1">
  <meta name="description" content="Plan a migration in quarterly waves, and see when each old server can be switched off.">
  <link rel="icon" href="/icon.svg">
  <title>Server Move Waves</title>
  %SCRIPTS%
  %STYLES%
</head>
<body></body>
</html>
