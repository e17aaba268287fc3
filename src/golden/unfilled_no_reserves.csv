student,T1:1,T2:1
Al,7,3
Bo,5,2
Cy,excused,excused
