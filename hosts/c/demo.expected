harbor     -0.8  accepted: its neighbors bear it out
school     -1.2  accepted: its neighbors bear it out
balcony     9.5  rejected: its neighbors contradict it
farm       -1.4  accepted: its neighbors bear it out
plateau    -6.6  accepted: it has too few neighbors on similar terrain to be checked
valley    -12.0  accepted: it has too few neighbors on similar terrain to be checked
broken   -999.0  rejected: its temperature is missing or impossible
cabin      19.0  rejected: it's further above the forecast than the warm limit allows
garden      0.6  rejected: it passed the checks, but is on trial

The valley's cell goes from -1.9 to -11.4, give or take 0.5.

Degrees of cooling (~ is sea and . is land that changed by under 1):
~~~~~~~~~~~~............11111...................................
~~~~~~~~~~~~...........111111...................................
~~~~~~~~~~~~...........1111111..................................
~~~~~~~~~~~~...........1112111.................................1
~~~~~~~~~~~~...........11122211............................11234
~~~~~~~~~~~~...........1112222211.......................12356665
~~~~~~~~~~~~...........11122233321...................12467777665
~~~~~~~~~~~~...........11122233443321...........1123568888775421
~~~~~~~~~~~~...........11222333444554332222222345688999886421...
~~~~~~~~~~~~...........11222333444556666666778899999987421......
~~~~~~~~~~~~...........12222222334455667778888999886421.........
~~~~~~~~~~~~...........11222211111122345566666654321............
~~~~~~~~~~~~...........11222111........111111111................
~~~~~~~~~~~~...........11222111.................................
~~~~~~~~~~~~...........1112111..................................
