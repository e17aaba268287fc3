student,A:1,B:1
An,3,3
Bo,4,1
Cy,1,4
Di,2,2
