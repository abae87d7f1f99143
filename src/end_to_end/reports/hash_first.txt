Examined 6 names.

No pattern was found.

6 names fit no pattern:
  6554c9cc1ce51_1000500.jpg
  6557c2cc8ce43_1000500.jpg
  6559c4cc7ce12_1000500.jpg
  6561c3cc2ce96_1000501.jpg
  6563c8cc5ce27_1000501.jpg
  and 1 more

No scheme is recommended, since no ad's number was found. Try --pattern.
