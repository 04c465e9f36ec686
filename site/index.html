<!doctype html>
<html lang="en">
<head>
  <meta charset="utf-8">
  <meta name="viewport" content="width=device-width, initial-scale=1">
  <title>People Reached Report</title>
  <meta name="description" content="Work out how many different people an aid project reached, when the same villagers attend several activities.">
  %SCRIPTS%
  %STYLES%
</head>
<body></body>
</html>
