<!doctype html>
<html lang="en">
<head>
  <meta charset="utf-8">
  <meta name="viewport" content="width=device-width, initial-scale=1">
  <title>Building a Confidence Belt</title>
  <meta name="description" content="Construct a Feldman–Cousins interval count by count.">
  %SCRIPTS%
  %STYLES%
</head>
<body></body>
</html>
