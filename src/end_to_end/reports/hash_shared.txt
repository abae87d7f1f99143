Examined 3 names.

No pattern was found.

3 names fit no pattern:
  a1b2c3d4_img_1000121.jpg
  a1b2c3d4_img_1000122.jpg
  a1b2c3d4_img_1000123.jpg

No scheme is recommended, since no ad's number was found. Try --pattern.
