Examined 123 names.

names  pattern            what varies (#)
  123  c{n}_{ad}_{n}.jpg  c10#_2##_#.jpg

Every name fits a pattern.

Later means after 123 more pictures, for about 60 ads.
Their numbers rise by 1 from 259.

Schemes use the ad's number or date. A folder is overfull above 10,000 files.
                          empty  fullest  empty  fullest  most new
scheme           folders    now      now  later    later    in one  verdict
first digit           10      9      123      8      205        82  fits, but lopsided
first 2 digits       100     94       23     88       23        21  fits, but lopsided
digit 2               10      4       23      0       43        21  fits, but lopsided
last digit            10      0       13      0       26        13  fits
last 2 digits        100     40        3      0        5         3  fits, but lopsided
remainder by 16       16      0        9      0       17         9  fits
remainder by 31       31      0        5      0        9         5  fits
remainder by 64       64      4        3      0        5         3  fits
remainder by 97       97     37        3      0        5         3  fits, but lopsided

Recommended: last digit
  Now: 10 folders, 0 empty. The fullest is 1/, with 13 files.
  Later: 10 folders, 0 empty. The fullest is 9/, with 26 files.
  For example, c101_229_2.jpg goes in 9/.
