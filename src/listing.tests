import server/scenarios { CommandResult, run_command }
import ./main { with_tool }
import ./output { output_for }
import ./sample_plans { hut, unfinished }

test "--pieces splits a face only where something changes" with scenarios {
  lines = """
    window x 100..200 y 0 z 100..250
    ground 50 x 300..900 y -900..900
    room unheated Shed, old
    box x -120..-20 y 0..100 z 0..250
    """

  // The CSV writer quotes all of a row that has a minus sign in it.
  expected = """
    room,heating,side,faces,kind,x_from,x_to,y_from,y_to,z_from,z_to,square_meters
    Hut,heated,west,"unheated room Shed, old",opaque,0,0,0,100,0,250,2.5000
    Hut,heated,west,outdoors,opaque,0,0,100,200,0,250,2.5000
    Hut,heated,east,soil,opaque,300,300,0,200,0,50,1.0000
    Hut,heated,east,outdoors,opaque,300,300,0,200,50,250,4.0000
    Hut,heated,south,outdoors,opaque,0,300,0,0,0,100,3.0000
    Hut,heated,south,outdoors,opaque,0,100,0,0,100,250,1.5000
    Hut,heated,south,outdoors,window,100,200,0,0,100,250,1.5000
    Hut,heated,south,outdoors,opaque,200,300,0,0,100,250,1.5000
    Hut,heated,north,outdoors,opaque,0,300,200,200,0,250,7.5000
    Hut,heated,floor,soil,opaque,0,300,0,200,0,0,6.0000
    Hut,heated,ceiling,outdoors,opaque,0,300,0,200,250,250,6.0000
    "Shed, old","unheated","west","outdoors","opaque","-120","-120","0","100","0","250","2.5000"
    "Shed, old","unheated","east","heated room Hut","opaque","-20","-20","0","100","0","250","2.5000"
    "Shed, old","unheated","south","outdoors","opaque","-120","-20","0","0","0","250","2.5000"
    "Shed, old","unheated","north","outdoors","opaque","-120","-20","100","100","0","250","2.5000"
    "Shed, old","unheated","floor","soil","opaque","-120","-20","0","100","0","0","1.0000"
    "Shed, old","unheated","ceiling","outdoors","opaque","-120","-20","0","100","250","250","1.0000"
    """
  with_tool(() => {
    expect run_command("--pieces -", input: hut + lines)
      == CommandResult { stdout: expected + "\n" }
  })
}

test "a room's name can't run as a formula in a spreadsheet" {
  rows = csv.rows(output_for(hut.replace("Hut", "=1+2"), :pieces), ',')
  expect rows[1..].map(row => row[0]) == List.filled(6, "'=1+2")
}

test "a CSV with a name that isn't ASCII tells a spreadsheet that it's UTF-8" {
  name = each("Büro", "Café 2", "教室")
  listing = output_for(hut.replace("Hut", name), :pieces)
  expect listing.starts_with("\u{feff}room,")
  expect csv.rows(listing, ',')[1..].map(row => row[0]) == List<Text>.filled(6, name)
}

test "the lines about heat don't change the CSV" {
  bare = unfinished.lines()
    .filter(line => not line.starts_with("temperature") and not line.starts_with("u "))
  expect output_for(unfinished, :pieces) == output_for(bare.join("\n"), :pieces)
}

test "a half-buried window is split at the ground, and only a name's own cell gets a '" {
  plan = """
    thickness 30
    ground 100
    room heated Büro
    box x 0..300 y 0..200 z 0..250
    window x 100..200 y 0 z 50..250
    room unheated 1-2
    box x 320..420 y 0..200 z 0..250
    """
  expect output_for(plan, :pieces) == """
    \u{feff}room,heating,side,faces,kind,x_from,x_to,y_from,y_to,z_from,z_to,square_meters
    Büro,heated,west,soil,opaque,0,0,0,200,0,100,2.0000
    Büro,heated,west,outdoors,opaque,0,0,0,200,100,250,3.0000
    Büro,heated,east,unheated room 1-2,opaque,300,300,0,200,0,250,5.0000
    Büro,heated,south,soil,opaque,0,300,0,0,0,50,1.5000
    Büro,heated,south,soil,opaque,0,100,0,0,50,100,0.5000
    Büro,heated,south,soil,window,100,200,0,0,50,100,0.5000
    Büro,heated,south,soil,opaque,200,300,0,0,50,100,0.5000
    Büro,heated,south,outdoors,opaque,0,100,0,0,100,250,1.5000
    Büro,heated,south,outdoors,window,100,200,0,0,100,250,1.5000
    Büro,heated,south,outdoors,opaque,200,300,0,0,100,250,1.5000
    Büro,heated,north,soil,opaque,0,300,200,200,0,100,3.0000
    Büro,heated,north,outdoors,opaque,0,300,200,200,100,250,4.5000
    Büro,heated,floor,soil,opaque,0,300,0,200,0,0,6.0000
    Büro,heated,ceiling,outdoors,opaque,0,300,0,200,250,250,6.0000
    "'1-2","unheated","west","heated room Büro","opaque","320","320","0","200","0","250","5.0000"
    "'1-2","unheated","east","soil","opaque","420","420","0","200","0","100","2.0000"
    "'1-2","unheated","east","outdoors","opaque","420","420","0","200","100","250","3.0000"
    "'1-2","unheated","south","soil","opaque","320","420","0","0","0","100","1.0000"
    "'1-2","unheated","south","outdoors","opaque","320","420","0","0","100","250","1.5000"
    "'1-2","unheated","north","soil","opaque","320","420","200","200","0","100","1.0000"
    "'1-2","unheated","north","outdoors","opaque","320","420","200","200","100","250","1.5000"
    "'1-2","unheated","floor","soil","opaque","320","420","0","200","0","0","2.0000"
    "'1-2","unheated","ceiling","outdoors","opaque","320","420","0","200","250","250","2.0000"

    """
}

test "a name gets a ' where a spreadsheet would run it or change it, and nowhere else" {
  (name, written) = each(
    ("007", "'007"),
    ("1.10", "'1.10"),
    ("1-2", "'1-2"),
    ("1/2", "'1/2"),
    ("TRUE", "'TRUE"),
    ("101", "101"),
    ("DEC 1", "DEC 1"),
    ("Parking,-1 Nord", "Parking,'-1 Nord"),
  )
  expect csv.rows(output_for(hut.replace("Hut", name), :pieces), ',')[1][0] == written
}
