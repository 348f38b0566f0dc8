<!doctype html>
<html lang="en">
<head>
  <meta charset="utf-8">
  <meta name="viewport" content="width=device-width, initial-scale=1">
  <title>Good Ring or Bad</title>
  <meta name="description" content="Judge the rings that muons draw on a gamma-ray telescope's camera, and find out how much light its mirrors have lost.">
  <meta name="theme-color" content="#070a18">
  <link rel="icon" href="/icon.svg">
  %SCRIPTS%
  %STYLES%
</head>
<body></body>
</html>
