Examined 4 names.

No pattern was found.

4 names fit no pattern:
  3094f7712860.jpg
  57f093316248.jpg
  66120f481937.jpg
  812f40397215.jpg

No scheme is recommended, since no ad's number was found. Try --pattern.
