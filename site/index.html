<!doctype html>
<html lang="en">
<head>
  <meta charset="utf-8">
  <meta name="viewport" content="width=device-width, initial-scale=1">
  <title>Patience on a Wet Floor</title>
  <meta name="description" content="A patience game where a spreading puddle washes the suits and then the ranks off your cards.">
  <meta name="theme-color" content="#0c1415">
  <link rel="icon" href="/icon.svg">
  %SCRIPTS%
  %STYLES%
</head>
<body></body>
</html>
