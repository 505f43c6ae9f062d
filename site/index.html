<!doctype html>
<html lang="en">
<head>
  <meta charset="utf-8">
  <meta name="viewport" content="width=device-width, initial-scale=1">
  <title>The Misses Become the Bridge</title>
  <meta name="description" content="Launch a hundred little robots at a canyon that is too wide to jump. Those that fall short link arms, and become the bridge.">
  <meta name="theme-color" content="#17112a">
  <link rel="icon" href="/icon.svg">
  %SCRIPTS%
  %STYLES%
</head>
<body></body>
</html>
