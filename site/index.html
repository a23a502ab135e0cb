<!doctype html>
<html lang="en">
<head>
  <meta charset="utf-8">
  <meta name="viewport" content="width=device-width, initial-scale=1">
  <meta name="description" content="Chain surviving translators and emulators together to bring a museum's old programs back to life.">
  <title>Getting Old Code Running</title>
  %SCRIPTS%
  %STYLES%
</head>
<body></body>
</html>
