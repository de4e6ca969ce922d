<!doctype html>
<html lang="en">
<head>
  <meta charset="utf-8">
  <meta name="viewport" content="width=device-width, initial-scale=1">
  <title>What the Ice Lets Go</title>
  <meta name="description" content="Rescue ancient belongings from a melting snow patch, before sun and runoff ruin them.">
  %SCRIPTS%
  %STYLES%
</head>
<body></body>
</html>
