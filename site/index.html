<!doctype html>
<html lang="en">
<head>
  <meta charset="utf-8">
  <meta name="viewport" content="width=device-width, initial-scale=1">
  <title>Penalty Box Clock</title>
  <meta name="description" content="A hockey timekeeper’s panel that works out who leaves the penalty box, and when.">
  %SCRIPTS%
  %STYLES%
</head>
<body></body>
</html>
