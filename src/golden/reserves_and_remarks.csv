student,T1:1,T2:1
out of,7,7
Al,7,7
Bo,6,excused
Cy,1,7
Di,0,7
Ed,0,7
Flo,0,7
