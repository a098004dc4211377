<!doctype html>
<html lang="en">
<head>
  <meta charset="utf-8">
  <meta name="viewport" content="width=device-width, initial-scale=1">
  <title>One Shell, Several Dates</title>
  <meta name="description" content="Why a radiocarbon date is a range. Slide a result across a wiggly curve, then let a shell midden’s layers narrow the years.">
  <link rel="icon" href="/icon.svg">
  %SCRIPTS%
  %STYLES%
</head>
<body></body>
</html>
