<!doctype html>
<html lang="en">
<head>
  <meta charset="utf-8">
  <meta name="viewport" content="width=device-width, initial-scale=1">
  <title>Only as High as Bamboo</title>
  <meta name="description" content="Build a fantastical tower to the clouds, from a few bamboo poles that you keep untying and reusing.">
  <link rel="icon" href="/icon.svg">
  %SCRIPTS%
  %STYLES%
</head>
<body></body>
</html>
