<!doctype html>
<html lang="en">
<head>
  <meta charset="utf-8">
  <meta name="viewport" content="width=device-width, initial-scale=1">
  <title>Choosing a Stand-In Hop</title>
  <meta name="description" content="Compare replacement hops, each at the amount that the recipe would really need.">
  %SCRIPTS%
  %STYLES%
</head>
<body></body>
</html>
