import ./roads { entering_depot, leaving_depot }
import ./samples { Sketch }
import ./survey { Survey }

// The cost of a trip out of the depot and back, and the sites that it unloads at.
fn trip(sites: Str, emptying: Emptying) -> Text {
  streets = "ab,A,B,no,1; bc,B,C,no,2; cd,C,D,no,4; de,D,E,yes,1"
  built = Sketch { streets, sites }.build()
  var survey = Survey.new(built)
  cost = survey.disposal.cost(survey.roads, leaving_depot, entering_depot, emptying)
    else return "impossible"
  var text = "{cost}"
  for step in survey.disposal.steps(survey.roads, leaving_depot, entering_depot, emptying) {
    if step is :unload(site) { text += " {built.sites[site].id}" }
  }

  text
}

test trip {
  "", :nothing                                => "2"
  "far,D,yes,yes; near,B,yes,yes", :both      => "2 near"
  "paper,B,no,yes; dump,C,yes,no", :trash     => "6 dump"
  "paper,B,no,yes; dump,C,yes,no", :recycling => "2 paper"
  "paper,B,no,yes; dump,C,yes,no; far,D,yes,yes", :both => "6 paper dump"
  "paper,D,no,yes; dump,B,yes,no; near,C,yes,yes", :both => "6 near"
  "shut,B,no,no; dump,C,yes,no", :both        => "impossible"
  "no_exit,E,yes,yes", :trash                 => "impossible"
}
