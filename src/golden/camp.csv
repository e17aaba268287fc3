student,Algebra:1,Algebra:2,Algebra:3,Geometry:1,Geometry:2,Geometry:3,Mock:1,Mock:2,Mock:3,Final:1,Final:2,Final:3
out of,7,7,7,7,7,7,7,7,7,7,7,7
Amara,7,7,7,7,0,0,7,7,5,7,7,2
Bilal,7,7,4,excused,,,7,7,3,7,7,4
Chen,7,7,2,2,1,0,7,7,1,7,5,1
Dalia,7,3,0,7,7,2,7,2,0,7,1,0
Emil,7,7,0,2,0,0,7,6,0,7,4,1
Farah,7,5,0,2,0,0,excused,,,7,7,0
Goran,7,2,0,1,0,0,7,3,0,7,2,0
Hana,4,1,0,0,0,0,7,3,0,5,0,0
