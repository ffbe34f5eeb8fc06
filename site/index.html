<!doctype html>
<html lang="en">
<head>
  <meta charset="utf-8">
  <meta name="viewport" content="width=device-width, initial-scale=1">
  <meta name="description" content="Read the contours, turn a round bale, and give it one push toward the barn.">
  <title>The Runaway Hay Bale</title>
  %SCRIPTS%
  %STYLES%
</head>
<body></body>
</html>
