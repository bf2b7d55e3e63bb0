<!doctype html>
<html lang="en">
<head>
  <meta charset="utf-8">
  <meta name="viewport" content="width=device-width, initial-scale=1">
  <title>The Pearl You Made</title>
  <meta name="description" content="Retell one humiliating afternoon across a lifetime, until the polished version is the only one you can remember.">
  <link rel="icon" href="/pearl.svg">
  %SCRIPTS%
  %STYLES%
</head>
<body></body>
</html>
