depot,drives_on,u_turns
Yard,right,dead_ends
