<!doctype html>
<html lang="en">
<head>
  <meta charset="utf-8">
  <meta name="viewport" content="width=device-width, initial-scale=1">
  <meta name="description" content="Recast a researcher's informal budget into a funder's periods and categories, and redo it when the start date slips.">
  <link rel="icon" href="/icon.svg">
  <title>Grant Budget Recutter</title>
  %SCRIPTS%
  %STYLES%
</head>
<body></body>
</html>
