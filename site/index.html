<!doctype html>
<html lang="en">
<head>
  <meta charset="utf-8">
  <meta name="viewport" content="width=device-width, initial-scale=1">
  <meta name="description" content="A shadow play in seven scenes and three more, and you are the puppeteer.">
  <link rel="icon" href="/flame.svg">
  <title>The Prince and the Lamp</title>
  %SCRIPTS%
  %STYLES%
</head>
<body></body>
</html>
