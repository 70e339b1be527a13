<!doctype html>
<html lang="en">
<head>
  <meta charset="utf-8">
  <meta name="viewport" content="width=device-width, initial-scale=1">
  <title>Seven Master Builders</title>
  <meta name="description" content="Raise a pop-up cathedral over three centuries, as seven builders who inherit each other’s walls, debts and sealed instructions.">
  <link rel="icon" href="icon.svg">
  %SCRIPTS%
  %STYLES%
</head>
<body></body>
</html>
