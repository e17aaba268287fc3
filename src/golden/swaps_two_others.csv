student,T1:1,T2:1,T3:1
out of,7,7,7
Al,7,7,4
Bo,4,7,1
Cy,6,1,1
Di,3,4,1
Ed,4,0,3
