<!doctype html>
<html lang="en" class="dark">
<head>
  <meta charset="utf-8">
  <meta name="viewport" content="width=device-width, initial-scale=1">
  <title>The Triangle’s Top Row</title>
  <meta name="description" content="Uncover a few cells in a triangle of colors, and work back to the hidden top row.">
  <meta name="theme-color" content="#0e1022">
  <link rel="icon" href="/icon.svg" type="image/svg+xml">
  %SCRIPTS%
  %STYLES%
</head>
<body></body>
</html>
