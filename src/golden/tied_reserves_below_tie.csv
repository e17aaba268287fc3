student,A:1
An,7
Bo,5
Cy,5
Di,3
Ed,3
Fa,1
