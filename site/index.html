<!doctype html>
<html lang="en">
<head>
  <meta charset="utf-8">
  <meta name="viewport" content="width=device-width, initial-scale=1">
  <title>Fences Decide the Election</title>
  <meta name="description" content="Redraw the fences round a flock of voting sheep, and watch the same ballots elect very different councils.">
  %SCRIPTS%
  %STYLES%
</head>
<body></body>
</html>
