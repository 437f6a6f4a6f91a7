<!doctype html>
<html lang="en">
<head>
  <meta charset="utf-8">
  <meta name="viewport" content="width=device-width, initial-scale=1">
  <title>The Jays Are Watching</title>
  <meta name="description" content="Dry and hide a squirrel’s winter mushrooms, while thieving jays remember all that they see.">
  <link rel="icon" href="/icon.svg">
  %SCRIPTS%
  %STYLES%
</head>
<body></body>
</html>
