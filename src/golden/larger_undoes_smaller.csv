student,T1:1,T2:1,T3:1
out of,7,7,7
Al,1,5,6
Bo,0,4,5
Cy,7,4,7
Di,7,7,2
Ed,7,0,3
