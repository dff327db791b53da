<!doctype html>
<html lang="en">
<head>
  <meta charset="utf-8">
  <meta name="viewport" content="width=device-width, initial-scale=1">
  <title>Switch Scanning Board Planner</title>
  <meta name="description" content="Paint a word board into scanning groups, and see how long a child's everyday phrases take to say with one switch.">
  <link rel="icon" href="/icon.svg">
  %SCRIPTS%
  %STYLES%
</head>
<body></body>
</html>
