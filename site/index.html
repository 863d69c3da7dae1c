<!doctype html>
<html lang="en">
<head>
  <meta charset="utf-8">
  <meta name="viewport" content="width=device-width, initial-scale=1">
  <meta name="description" content="Build colored lamps that expose the replaced panes of a stained glass window.">
  <meta name="theme-color" content="#0e0c11">
  <link rel="icon" href="/icon.svg">
  <title>The Replaced Panes</title>
  %SCRIPTS%
  %STYLES%
</head>
<body></body>
</html>
