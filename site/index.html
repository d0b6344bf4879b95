<!doctype html>
<html lang="en">
<head>
  <meta charset="utf-8">
  <meta name="viewport" content="width=device-width, initial-scale=1">
  <title>Fares From the Back Row</title>
  <meta name="description" content="A mental arithmetic drill for minibus taxi fare collectors, which tells bad sums from forgotten debts.">
  %SCRIPTS%
  %STYLES%
</head>
<body></body>
</html>
