student,A:1,B:1,C:1,Makeup:1
An,7,excused,4,7
Bo,2,4,6,excused
Cy,4,1,4,excused
Di,0,1,1,excused
