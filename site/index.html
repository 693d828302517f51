<!doctype html>
<html lang="en">
<head>
  <meta charset="utf-8">
  <meta name="viewport" content="width=device-width, initial-scale=1">
  <meta name="description" content="Mend worn shards into rival pots, then choose the lab tests that show which ones really existed.">
  <link rel="icon" href="/icon.svg">
  <title>One Pot or Two</title>
  %SCRIPTS%
  %STYLES%
</head>
<body></body>
</html>
