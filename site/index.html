<!doctype html>
<html lang="en">
<head>
  <meta charset="utf-8">
  <meta name="viewport" content="width=device-width, initial-scale=1">
  <meta name="description" content="Take a rubber marble down through an apartment block by controlling only its spin.">
  <title>Backspin on the Stairs</title>
  %SCRIPTS%
  %STYLES%
</head>
<body></body>
</html>
