<!doctype html>
<html lang="en">
<head>
  <meta charset="utf-8">
  <meta name="viewport" content="width=device-width, initial-scale=1">
  <title>Typed Menu to Page</title>
  <meta name="description" content="Turn a restaurant’s typed menu into a page that reads well on a phone.">
  %SCRIPTS%
  %STYLES%
</head>
<body></body>
</html>
