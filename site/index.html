<!doctype html>
<html lang="en">
<head>
  <meta charset="utf-8">
  <meta name="viewport" content="width=device-width, initial-scale=1">
  <meta name="description" content="Paint chains of glowing microbes. Any loop you draw can keep a pulse circling forever.">
  <meta name="theme-color" content="#01040a">
  <title>Living Lines of Light</title>
  %SCRIPTS%
  %STYLES%
</head>
<body></body>
</html>
