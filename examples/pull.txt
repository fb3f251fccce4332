# Ann pulls three large files, while Cy and Bo each want a small one.
drives 1
disk 1T
keep 1h

#    name  tape  offset  size
file a1    T1    0       50G
file a2    T1    50G     50G
file a3    T1    100G    50G
file b     T2    0       10G
file c     T3    0       10G

0:00 request ann a1
0:00 request ann a2
0:00 request ann a3
0:00 request cy  c
0:00 request bo  b
