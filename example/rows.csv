row,start_lat,start_lon,end_lat,end_lon
1,37.050000,-120.260000,37.051081,-120.260000
2,37.050000,-120.259925,37.051081,-120.259925
3,37.050000,-120.259849,37.051081,-120.259849
4,37.050000,-120.259774,37.051081,-120.259774
5,37.050000,-120.259699,37.051081,-120.259699
