id,name,from,to,one_way,seconds,seconds_back
yard,Yard Lane,Yard,Mill/First,no,40,
mill-1,Mill Street,Mill/First,Mill/Second,no,60,
mill-2,Mill Street,Mill/Second,Mill/Third,no,60,75
oak-1,Oak Street,Oak/First,Oak/Second,no,55,
oak-2,Oak Street,Oak/Second,Oak/Third,no,55,
first,First Avenue,Mill/First,Oak/First,no,45,
second,Second Avenue,Oak/Second,Mill/Second,yes,45,
third,Third Avenue,Mill/Third,Oak/Third,no,45,
quarry,Quarry Road,Mill/Third,Quarry,no,300,
canal,Canal Road,Oak/First,Canal,no,180,
ramp,Highway Ramp,Oak/Third,Highway,yes,30,
