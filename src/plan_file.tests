import ./samples { Sketch }

const header = "truck,action,street,from,to,side,site,reason\n"

test "every kind of row is written as it was read" {
  triangle = Sketch { trucks: "T,1,1; Idle,1,1; U,1,1" }.build()
  text = """
    {header}T,collect,ab,A,B,right,,
    T,drive,bc,B,C,,,
    T,unload,,,,,dump,
    U,drive,ab,B,A,,,
    U,depot,,,,,,
    ,skip,ca,,,left,,no_truck

    """
  file = read_plan(triangle, "plan.csv", text)
  expect write_plan(triangle, file.plan) == text
  expect file.step_lines == [[2, 3, 4], [], [5, 6]] and file.skip_lines == [7]
}

test "ids that a spreadsheet would run or split are protected, and read back" {
  odd = Sketch { streets: `=1+1,A,"C, north",no,1; 'tis,A,C,no,1`, trucks: "@T,1,1" }.build()
  steps = [0, 1].map(at => {
    Step.drive(Leg { street: StreetId.at(odd.map.streets, at), is_forward: true })
  })

  original = Plan { routes: [steps], skips: [] }
  text = write_plan(odd, original)
  expect text.contains(`"'@T","drive","'=1+1","A","C, north"`)
  expect read_plan(odd, "plan.csv", text).plan == original
}

fn mistake_in(row: Str) -> Text {
  _ = read_plan(Sketch {}.build(), "plan.csv", "{header}{row}") catch e { return e.message }
  ""
}

test mistake_in {
  "X,drive,ab,A,B,,,"   => "there's no truck X"
  "T,drive,zz,A,B,,,"   => "there's no street zz"
  "T,unload,,,,,sea,"   => "there's no site sea"
  "T,drive,ab,A,C,,,"   => "street ab joins A and B, not A and C"
  ",drive,ab,A,B,,,"    => "truck: can't be blank when the action is drive"
  "T,collect,ab,A,B,,," => "side: can't be blank when the action is collect"
  ",skip,ab,,,left,,"   => "reason: can't be blank when the action is skip"
  "T,fly,ab,A,B,,,"     => "action: must be one of the allowed values (drive, collect, unload, depot, skip)"
}
