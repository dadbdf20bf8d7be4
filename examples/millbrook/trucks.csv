id,trash,recycling
T1,1000,600
T2,800,400
