street,side,trash,recycling,seconds
mill-1,left,320,110,420
mill-1,right,280,90,360
mill-2,left,350,120,480
mill-2,right,300,100,420
oak-1,left,260,140,360
oak-1,right,240,130,360
oak-2,left,310,80,420
oak-2,right,1500,0,600
second,left,180,60,240
second,right,200,70,240
ramp,right,40,10,60
