student,A:1
An,7
Bo,5
Cy,5
Di,5
Ed,3
Fa,1
