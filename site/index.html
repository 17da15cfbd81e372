<!doctype html>
<html lang="en">
<head>
  <meta charset="utf-8">
  <meta name="viewport" content="width=device-width, initial-scale=1">
  <title>Server Replacement Carbon Bill</title>
  <meta name="description" content="See when replacing old servers pays back the carbon of building new ones.">
  %SCRIPTS%
  %STYLES%
</head>
<body></body>
</html>
