<!doctype html>
<html lang="en">
<head>
  <meta charset="utf-8">
  <meta name="viewport" content="width=device-width, initial-scale=1">
  <title>Let the Tyrant Sleep</title>
  <meta name="description" content="Steal scraps from beside a sleeping tyrannosaur, and read her snores to know when to run.">
  %SCRIPTS%
  %STYLES%
</head>
<body></body>
</html>
