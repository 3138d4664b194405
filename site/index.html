<!doctype html>
<html lang="en">
<head>
  <meta charset="utf-8">
  <meta name="viewport" content="width=device-width, initial-scale=1">
  <title>Tired at Four</title>
  <meta name="description" content="Drag sleep around a mine roster, and see how hours awake and a slowly shifting body clock combine on the first night shift.">
  <link rel="icon" href="/icon.svg">
  %SCRIPTS%
  %STYLES%
</head>
<body></body>
</html>
