<!doctype html>
<html lang="en">
<head>
  <meta charset="utf-8">
  <meta name="viewport" content="width=device-width, initial-scale=1">
  <title>Specimen Embedding Bench Guide</title>
  <link rel="icon" href="/vial.svg">
  %SCRIPTS%
  %STYLES%
</head>
<body></body>
</html>
