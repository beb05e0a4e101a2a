<!doctype html>
<html lang="en">
<head>
  <meta charset="utf-8">
  <meta name="viewport" content="width=device-width, initial-scale=1">
  <title>Statues Know Who's Watching</title>
  <meta name="description" content="A stealth puzzle. Find invisible ghosts with statues that creep only when unseen.">
  <meta name="theme-color" content="#0d0f1f">
  <link rel="icon" href="/icon.svg">
  %SCRIPTS%
  %STYLES%
</head>
<body></body>
</html>
