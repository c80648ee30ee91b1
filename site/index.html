<!doctype html>
<html lang="en">
<head>
  <meta charset="utf-8">
  <meta name="viewport" content="width=device-width, initial-scale=1">
  <title>Who Earned the Discount</title>
  <meta name="description" content="Share a cloud commitment among divisions by total use, peak use and Shapley value, and see who would do better alone.">
  %SCRIPTS%
  %STYLES%
</head>
<body></body>
</html>
