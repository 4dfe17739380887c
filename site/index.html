<!doctype html>
<html lang="en">
<head>
  <meta charset="utf-8">
  <meta name="viewport" content="width=device-width, initial-scale=1">
  <title>The Cat and the Radiator</title>
  <meta name="description" content="Raise a pale kitten whose favorite sleeping places slowly develop on her coat.">
  %SCRIPTS%
  %STYLES%
</head>
<body></body>
</html>
