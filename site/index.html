<!doctype html>
<html lang="en">
<head>
  <meta charset="utf-8">
  <meta name="viewport" content="width=device-width, initial-scale=1">
  <title>Where the Padding Goes</title>
  <meta name="description" content="A memory layout calculator: offsets, padding and cache line crossings on two machines.">
  %SCRIPTS%
  %STYLES%
</head>
<body></body>
</html>
