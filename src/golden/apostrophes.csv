student,Euler’s Sum:1,Euler's Sum:2
Max,7,0
O'Neil,0,1
Sum Wai,4,2
D’Arcy,3,1
