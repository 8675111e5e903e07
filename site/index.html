<!doctype html>
<html lang="en">
<head>
  <meta charset="utf-8">
  <meta name="viewport" content="width=device-width, initial-scale=1">
  <title>Half Hull Drawing Office</title>
  <meta name="description" content="Shape a boat's hull, float it, and take away a framed plan and templates for a cardboard model.">
  <link rel="icon" href="/icon.svg">
  %SCRIPTS%
  %STYLES%
</head>
<body></body>
</html>
