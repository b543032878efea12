<!doctype html>
<html lang="en">
<head>
  <meta charset="utf-8">
  <meta name="viewport" content="width=device-width, initial-scale=1">
  <meta name="description" content="Lay out a Vietnamese calligraphy scroll, find a paper that holds it, and print full-size guides.">
  <title>Calligraphy Scroll Layout</title>
  %SCRIPTS%
  %STYLES%
</head>
<body></body>
</html>
