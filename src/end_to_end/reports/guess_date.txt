Examined 800 names.

names  pattern       what varies (#)
  600  {ad}_{n}.jpg  41###_#.jpg

200 names fit no pattern:
  20250101_41000.jpg
  20250101_41001.jpg
  20250101_41002.jpg
  20250101_41003.jpg
  20250101_41004.jpg
  and 195 more

Later means after 600 more pictures, for about 200 ads.
Their numbers rise by 1 from 41199.

Schemes use the ad's number or date. A folder is overfull above 10,000 files.
                           empty  fullest  empty  fullest  most new
scheme            folders    now      now  later    later    in one  verdict
first digit            10      9      600      9    1,200       600  fits, but lopsided
first 2 digits        100     99      600     99    1,200       600  fits, but lopsided
digit 3                10      8      300      6      300       300  fits, but lopsided
digits 3 to 4         100     80      200     60      200        30  fits, but lopsided
last digit             10      0      200      0      200        60  fits
last 2 digits         100      0      200      0      200         6  fits
remainder by 16        16      0      200      0      200        39  fits
remainder by 31        31      0      200      0      200        21  fits
remainder by 64        64      0      200      0      200        12  fits
remainder by 97        97      0      200      0      200         9  fits
remainder by 256      256     56      200      0      200         3  fits
remainder by 499      499    299      200     99      200         3  fits

Recommended: last digit
  Now: 10 folders, 0 empty. The fullest is other/, with 200 files.
  Later: 10 folders, 0 empty. The fullest is other/, with 200 files.
  For example, 41100_1.jpg goes in 0/.
  Names that fit no pattern go in other/.
