id,junction,accepts_trash,accepts_recycling,seconds
Landfill,Quarry,yes,no,600
Recycling Center,Canal,no,yes,480
