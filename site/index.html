<!doctype html>
<html lang="en">
<head>
  <meta charset="utf-8">
  <meta name="viewport" content="width=device-width, initial-scale=1">
  <title>Inside a Tangled Path</title>
  <meta name="description" content="Drag self-crossing paths, see the winding number of every region, compare nonzero with even-odd filling, and export a test case.">
  %SCRIPTS%
  %STYLES%
</head>
<body></body>
</html>
