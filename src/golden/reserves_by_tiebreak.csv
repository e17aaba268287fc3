student,T1:1,T2:1
Al,7,7
Bo,3,3
Cy,1,2
Di,0,5
Ed,6,1
