student,T1:1,T2:1
Al,2,1
Bo,excused,excused
Cy,7,6
Di,4,excused
Ed,5,7
