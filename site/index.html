<!doctype html>
<html lang="en">
<head>
  <meta charset="utf-8">
  <meta name="viewport" content="width=device-width, initial-scale=1">
  <meta name="description" content="Rehearse keeping your students in working groups as they drop out of an online lecture.">
  <link rel="icon" href="/icon.svg">
  <title>Breakout Rooms Falling Apart</title>
  %SCRIPTS%
  %STYLES%
</head>
<body></body>
</html>
