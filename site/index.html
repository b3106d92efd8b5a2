<!doctype html>
<html lang="en">
<head>
  <meta charset="utf-8">
  <meta name="viewport" content="width=device-width, initial-scale=1">
  <title>The Whistle's Flying Solo</title>
  <meta name="description" content="Throw a whistling foam dart so that it sings the phrase you're given.">
  %SCRIPTS%
  %STYLES%
</head>
<body></body>
</html>
