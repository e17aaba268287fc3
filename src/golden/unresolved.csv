student,T1:1,T1:2,T2:1
out of,3,10,5
Al,3,10,5
Bo,2,4,0
Cy,2,4,0
Di,excused,,excused
