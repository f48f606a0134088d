<!doctype html>
<html lang="en" class="dark">
<head>
  <meta charset="utf-8">
  <meta name="viewport" content="width=device-width, initial-scale=1">
  <meta name="description" content="A clockwork model of the planets re-centers itself on whichever one wins the vote, while you rig the race by changing its gears.">
  <meta name="theme-color" content="#0e2f5c">
  <link rel="icon" href="/icon.svg">
  <title>Election for the Sun</title>
  %SCRIPTS%
  %STYLES%
</head>
<body></body>
</html>
