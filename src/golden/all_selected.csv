student,T1:1
Al,4
Bo,6
