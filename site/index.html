<!doctype html>
<html lang="en">
<head>
  <meta charset="utf-8">
  <meta name="viewport" content="width=device-width, initial-scale=1">
  <title>Down from the Ceiling</title>
  <meta name="description" content="Flip your gravity through a school, and bring your classmates gently back to their desks.">
  %SCRIPTS%
  %STYLES%
</head>
<body></body>
</html>
