<!doctype html>
<html lang="en">
<head>
  <meta charset="utf-8">
  <meta name="viewport" content="width=device-width, initial-scale=1">
  <title>Steal My Clubs</title>
  <meta name="description" content="A juggling puzzle. Swap where two throws land, and reroute every catch after them.">
  <link rel="icon" href="/club.svg">
  %SCRIPTS%
  %STYLES%
</head>
<body></body>
</html>
