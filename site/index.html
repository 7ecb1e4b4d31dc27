<!doctype html>
<html lang="en">
<head>
  <meta charset="utf-8">
  <meta name="viewport" content="width=device-width, initial-scale=1">
  <title>A Letter for Every Command</title>
  <meta name="description" content="A menu editor that gives every command an underlined letter in every language, and keeps the key sequences that people know.">
  %SCRIPTS%
  %STYLES%
</head>
<body></body>
</html>
