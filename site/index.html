<!doctype html>
<html lang="en">
<head>
  <meta charset="utf-8">
  <meta name="viewport" content="width=device-width, initial-scale=1">
  <title>Find the Magpie Bridge</title>
  <meta name="description" content="Spot the winding chain of magpies that's hidden in a flock, and trace it so that two stars can meet.">
  <meta name="theme-color" content="#090c24">
  <link rel="icon" href="/icon.svg">
  %SCRIPTS%
  %STYLES%
</head>
<body></body>
</html>
