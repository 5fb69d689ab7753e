<!doctype html>
<html lang="en">
<head>
  <meta charset="utf-8">
  <meta name="viewport" content="width=device-width, initial-scale=1">
  <meta name="description" content="Write square dance patter, watch eight dancers follow it, and find a way home.">
  <link rel="icon" href="/icon.svg">
  <title>Square Dance Patter Writer</title>
  %SCRIPTS%
  %STYLES%
</head>
<body></body>
</html>
