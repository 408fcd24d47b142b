<!doctype html>
<html lang="en">
<head>
  <meta charset="utf-8">
  <meta name="viewport" content="width=device-width, initial-scale=1">
  <title>Handoff map · The Orrasay Tern</title>
  <link rel="icon" href="/tern.svg">
  %SCRIPTS%
  %STYLES%
</head>
<body></body>
</html>
