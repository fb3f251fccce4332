# Ann's pull is just the size of the disk, and then Bo wants one small file.
drives 1
disk 100G
keep 1h

#    name  tape  offset  size
file a1    T1    0       40G
file a2    T1    40G     40G
file a3    T1    80G     20G
file b     T2    0       10G

0:00 request ann a1
0:00 request ann a2
0:00 request ann a3
0:20 request bo  b
