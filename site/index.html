<!doctype html>
<html lang="en">
<head>
  <meta charset="utf-8">
  <meta name="viewport" content="width=device-width, initial-scale=1">
  <title>Star Notebook Reducer</title>
  <meta name="description" content="Turns variable star observers' shorthand into magnitudes and Julian dates, and redoes them when the comparison stars are revised.">
  %SCRIPTS%
  %STYLES%
</head>
<body></body>
</html>
