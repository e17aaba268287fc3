student,T1:1,T2:1
Al,7,0
Bo,6,0
Cy,5,0
Di,4,0
Ed,3,excused
Flo,2,0
Out Of,7,7
