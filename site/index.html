<!doctype html>
<html lang="en">
<head>
  <meta charset="utf-8">
  <meta name="viewport" content="width=device-width, initial-scale=1">
  <title>Motif, a site builder with shared sections</title>
  %SCRIPTS%
  %STYLES%
</head>
<body></body>
</html>
