<!doctype html>
<html lang="en-KE">
<head>
  <meta charset="utf-8">
  <meta name="viewport" content="width=device-width, initial-scale=1">
  <title>Unfamiliar Faces</title>
  %SCRIPTS%
  %STYLES%
</head>
<body></body>
</html>
