<!doctype html>
<html lang="en">
<head>
  <meta charset="utf-8">
  <meta name="viewport" content="width=device-width, initial-scale=1">
  <title>The Bathtub Takes a Walk</title>
  <meta name="description" content="Give a bathtub on springy legs one shove, and watch gravity walk it down to the sea.">
  <link rel="icon" href="/tub.svg">
  %SCRIPTS%
  %STYLES%
</head>
<body></body>
</html>
