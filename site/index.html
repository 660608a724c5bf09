<!doctype html>
<html lang="en">
<head>
  <meta charset="utf-8">
  <meta name="viewport" content="width=device-width, initial-scale=1">
  <title>Late, With Wet Shoes</title>
  <meta name="description" content="Creep down a cathedral aisle by hiding each squeak inside a louder sound.">
  <meta name="theme-color" content="#123f85">
  <link rel="icon" href="/icon.svg">
  %SCRIPTS%
  %STYLES%
</head>
<body></body>
</html>
