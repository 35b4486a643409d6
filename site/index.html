<!doctype html>
<html lang="en">
<head>
  <meta charset="utf-8">
  <meta name="viewport" content="width=device-width, initial-scale=1">
  <title>Ingredient List Decoder</title>
  <meta name="description" content="Paste a cosmetic's ingredient list to see each ingredient's job, and the least and most of it that the label allows.">
  %SCRIPTS%
  %STYLES%
</head>
<body></body>
</html>
