student,A:1,B:1,B:2
An,6,excused,
Bo,excused,4,4
Cy,1,1,0
