<!doctype html>
<html lang="en">
<head>
  <meta charset="utf-8">
  <meta name="viewport" content="width=device-width, initial-scale=1">
  <title>A Pen to Dance With</title>
  <meta name="description" content="Doodle across a launderette floor, and a second pen dances with yours.">
  %SCRIPTS%
  %STYLES%
</head>
<body></body>
</html>
