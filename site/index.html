<!doctype html>
<html lang="en">
<head>
  <meta charset="utf-8">
  <meta name="viewport" content="width=device-width, initial-scale=1">
  <title>Spelling With Sunbeams</title>
  <meta name="description" content="A word puzzle. Swivel mirrors so that sunbeams spell words and light a town.">
  <meta name="theme-color" content="#231a52">
  <link rel="icon" href="/icon.svg">
  %SCRIPTS%
  %STYLES%
</head>
<body></body>
</html>
