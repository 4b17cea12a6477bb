<!doctype html>
<html lang="en">
<head>
  <meta charset="utf-8">
  <meta name="viewport" content="width=device-width, initial-scale=1">
  <title>Supper Among Bats</title>
  <meta name="description" content="A dice game about sharing bad luck.">
  <meta name="theme-color" content="#0d0a18">
  <link rel="icon" href="/icon.svg">
  %SCRIPTS%
  %STYLES%
</head>
<body></body>
</html>
