student,A:1
out of,7
An,excused
Bo,excused
