Examined 8 names.

names  pattern       what varies (#)
    4  {ad}_{n}.jpg  9997_41007.jpg

4 names fit no pattern:
  9999x10000.jpg
  Thumbs.db
  index.html
  logo.png

Later means after 4 more pictures, for about 4 ads.
Their numbers rise by 1 from 10000.

Schemes use the ad's number or date. A folder is overfull above 10,000 files.
                          empty  fullest  empty  fullest  most new
scheme           folders    now      now  later    later    in one  verdict
first digit           10      8        4      8        5         4  fits, but lopsided
first 2 digits       100     98        4     98        5         4  fits, but lopsided
last digit            10      6        4      2        4         1  fits
last 2 digits        100     96        4     92        4         1  fits, but lopsided
remainder by 16       16     12        4      8        4         1  fits, but lopsided
remainder by 31       31     27        4     23        4         1  fits, but lopsided
remainder by 64       64     60        4     56        4         1  fits, but lopsided
remainder by 97       97     93        4     89        4         1  fits, but lopsided

Recommended: last digit
  Now: 10 folders, 6 empty. The fullest is other/, with 4 files.
  Later: 10 folders, 2 empty. The fullest is other/, with 4 files.
  For example, 9998x9999.jpg goes in 8/.
  Names that fit no pattern go in other/.
