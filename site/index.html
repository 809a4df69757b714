<!doctype html>
<html lang="en">
<head>
  <meta charset="utf-8">
  <meta name="viewport" content="width=device-width, initial-scale=1">
  <title>Nuwa Flicks the Rope</title>
  <meta name="description" content="Swing a muddy rope, and each splash stands up as a tiny person.">
  <link rel="icon" href="/seal.svg">
  %SCRIPTS%
  %STYLES%
</head>
<body></body>
</html>
