<!doctype html>
<html lang="en">
<head>
  <meta charset="utf-8">
  <meta name="viewport" content="width=device-width, initial-scale=1">
  <title>Home Energy Rebate Finder</title>
  <meta name="description" content="Find which made-up energy rebates one household can claim together, and what to apply for before buying.">
  %SCRIPTS%
  %STYLES%
</head>
<body></body>
</html>
