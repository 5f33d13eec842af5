Areas in square meters. Walls, floor and ceiling are net of windows.

Lab (heated)             walls    floor  ceiling  windows     total
  outdoors             41.6800        -        -   4.8000   46.4800
  soil                       -  34.2000        -        -   34.2000
  void 1                3.9200        -        -        -    3.9200
  heated room Office    9.6400        -        -   1.0000   10.6400
  unheated room Store  10.6400        -        -        -   10.6400
  unheated room Attic        -        -  34.2000        -   34.2000
  whole surface        65.8800  34.2000  34.2000   5.8000  140.0800

Office (heated)          walls    floor  ceiling  windows     total
  outdoors             17.4000        -        -        -   17.4000
  soil                  5.0000  13.5600        -        -   18.5600
  void 1                6.7200        -        -        -    6.7200
  heated room Lab       9.6400        -        -   1.0000   10.6400
  unheated room Store   5.0400        -        -        -    5.0400
  unheated room Attic        -        -  13.5600        -   13.5600
  whole surface        43.8000  13.5600  13.5600   1.0000   71.9200

Store (unheated)         walls    floor  ceiling  windows     total
  outdoors             15.2400        -        -        -   15.2400
  soil                  3.8000  11.4000        -        -   15.2000
  void 1                3.3600        -        -        -    3.3600
  heated room Lab      10.6400        -        -        -   10.6400
  heated room Office    5.0400        -        -        -    5.0400
  unheated room Attic        -        -  11.4000        -   11.4000
  whole surface        38.0800  11.4000  11.4000        -   60.8800

Attic (unheated)         walls    floor  ceiling  windows     total
  outdoors             46.4000        -  63.0000        -  109.4000
  void 1                     -   1.9600        -        -    1.9600
  heated room Lab            -  34.2000        -        -   34.2000
  heated room Office         -  13.5600        -        -   13.5600
  unheated room Store        -  11.4000        -        -   11.4000
  junction                   -   1.8800        -        -    1.8800
  whole surface        46.4000  63.0000  63.0000        -  172.4000

All heated rooms         walls    floor  ceiling  windows     total
  outdoors             59.0800        -        -   4.8000   63.8800
  soil                  5.0000  47.7600        -        -   52.7600
  voids                10.6400        -        -        -   10.6400
  unheated rooms       15.6800        -  47.7600        -   63.4400

Enclosed voids, which may be forgotten shafts:
  void 1 lies within x 380..520 y 380..520 z -15..305, next to Lab, Office, Store, Attic
