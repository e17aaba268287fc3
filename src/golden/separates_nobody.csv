student,A:1,Late:1,Later:1,Easy:1,Easy:2
out of,7,7,7,7,7
An,7,0,excused,7,0
Bo,6,excused,excused,excused,
Cy,1,0,excused,3,4
Di,0,0,excused,0,7
Ed,excused,excused,excused,excused,
