# A busy morning, with two drives for four tapes.
drives 2
disk 400G
keep 15m

#    name            tape  offset  size
file tas_1950s.nc    T01   0       40G
file tas_1960s.nc    T01   40G     40G
file tas_1970s.nc    T01   80G     40G
file tas_1980s.nc    T01   120G    40G
file rain_2050s.nc   T02   6T      25G
file rain_2060s.nc   T02   6025G   25G
file rain_2070s.nc   T02   6050G   25G
file ice_north.nc    T03   2T      15G
file ice_south.nc    T03   8T      15G
file ocean_3d.nc     T04   4T      150G

0:00 request amara tas_1970s.nc
0:00 request bjorn rain_2070s.nc
0:00 request chen  ice_south.nc
0:01 request dalia ocean_3d.nc
0:01 request amara tas_1950s.nc
0:01 request bjorn rain_2050s.nc
0:02 request chen  ice_north.nc
0:02 request amara tas_1980s.nc
0:03 request bjorn rain_2060s.nc
0:03 request chen  tas_1980s.nc   # Chen shares Amara's request,
0:04 request amara tas_1960s.nc
0:06 cancel  amara tas_1980s.nc   # and still gets the file.
