<!doctype html>
<html lang="en">
<head>
  <meta charset="utf-8">
  <meta name="viewport" content="width=device-width, initial-scale=1">
  <title>Chutes to the Ballroom</title>
  <meta name="description" content="Two clerks, one sorting machine. Bolt on gates to steer your invitations into the best slots.">
  <link rel="icon" href="/icon.svg">
  %SCRIPTS%
  %STYLES%
</head>
<body></body>
</html>
