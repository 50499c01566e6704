<!doctype html>
<html lang="en">
<head>
  <meta charset="utf-8">
  <meta name="viewport" content="width=device-width, initial-scale=1">
  <meta name="description" content="Sketch a room you remember, and see how many copies of it fit in an apartment, a gym or a playing field.">
  <link rel="icon" href="/icon.svg">
  <title>How Many Bedrooms Fit</title>
  %SCRIPTS%
  %STYLES%
</head>
<body></body>
</html>
