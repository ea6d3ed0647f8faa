<!doctype html>
<html lang="en">
<head>
  <meta charset="utf-8">
  <meta name="viewport" content="width=device-width, initial-scale=1">
  <title>Ever Higher Leaps</title>
  <meta name="description" content="A daily word game. Each leap is one edit bigger than the last, and the biggest has to land on the word that you started from.">
  <link rel="icon" href="/frog.svg" type="image/svg+xml">
  %SCRIPTS%
  %STYLES%
</head>
<body></body>
</html>
