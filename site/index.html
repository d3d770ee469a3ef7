<!doctype html>
<html lang="en">
<head>
  <meta charset="utf-8">
  <meta name="viewport" content="width=device-width, initial-scale=1">
  <meta name="description" content="A work timer that fits focus periods and breaks between your appointments.">
  <link rel="icon" href="/icon.svg">
  <title>Pacer</title>
  %SCRIPTS%
  %STYLES%
</head>
<body></body>
</html>
