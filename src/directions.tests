import ./plan_file
import ./samples { millbrook }

// These steps are only a sample of each kind, and not a whole route.
test "directions say where to turn, collect and unload" {
  example = millbrook()
  text = """
    truck,action,street,from,to,side,site,reason
    T1,drive,yard,Yard,Mill/First,,,
    T1,collect,mill-1,Mill/First,Mill/Second,right,,
    T1,drive,mill-2,Mill/Second,Mill/Third,,,
    T1,drive,quarry,Mill/Third,Quarry,,,
    T1,unload,,,,,Landfill,
    T1,drive,quarry,Quarry,Mill/Third,,,
    T1,collect,mill-2,Mill/Third,Mill/Second,left,,
    T1,depot,,,,,,
    T1,collect,second,Oak/Second,Mill/Second,left,,
    ,skip,ramp,,,right,,no_way_back
    """
  lines = directions(example, plan_file.read_plan(example, "plan.csv", text).plan)
  expect lines == [
    "Truck T1: 3 sides and 1 unload in 0:42:40",
    "  0:00:00  Leave the depot at Yard.",
    "  0:00:00  Take Yard Lane (yard) to Mill/First.",
    "  0:00:40  Turn onto Mill Street (mill-1) to Mill/Second. COLLECT on your right. Aboard: 280 trash and 90 recycling.",
    "  0:07:40  Continue on Mill Street (mill-2) to Mill/Third.",
    "  0:08:40  Turn onto Quarry Road (quarry) to Quarry.",
    "  0:13:40  UNLOAD 280 trash at Landfill. Aboard: 0 trash and 90 recycling.",
    "  0:23:40  Make a U-turn on Quarry Road (quarry) to Mill/Third.",
    "  0:28:40  Turn onto Mill Street (mill-2) to Mill/Second. COLLECT on your right. Aboard: 350 trash and 210 recycling.",
    "  0:37:55  Pull in at the depot, and set out again.",
    "  0:37:55  Take Second Avenue (second) to Mill/Second. COLLECT on your left. Aboard: 530 trash and 270 recycling.",
    "  0:42:40  Park at the depot.",
    "",
    "Truck T2 stays at the depot.",
    "",
    "Collected: 10 of 11 sides.",
    "Not collected: the right side of ramp, as no legal route leads from it back to the depot.",
  ]
}

test clock {
  59    => "0:00:59"
  3600  => "1:00:00"
  90061 => "25:01:01"
}
