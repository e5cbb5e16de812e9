<!doctype html>
<html lang="en" class="dark">
<head>
  <meta charset="utf-8">
  <meta name="viewport" content="width=device-width, initial-scale=1">
  <title>Who Watches Whom</title>
  <meta name="description" content="Seat eight rowers, tell each one whose oar to follow, and see whether they lock together.">
  %SCRIPTS%
  %STYLES%
</head>
<body></body>
</html>
