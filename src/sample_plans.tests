// Plans that the tests of several modules share.
pub const annex: Str = embed "../examples/annex.plan"
pub const annex_report: Str = embed "../examples/annex.report"
pub const office: Str = embed "../examples/office.plan"
pub const office_report: Str = embed "../examples/office.report"

pub const hut = "thickness 30\nground 0\nroom heated Hut\nbox x 0..300 y 0..200 z 0..250\n"

// An office and a lab that stand around a shaft, with nothing above or below it.
pub fn around_shaft(ground: Int, z: Str = "0..280") -> Text {
  """
    thickness 30
    ground {ground}
    room heated Office
    box x 0..300 y 0..600 z {z}
    box x 300..420 y 0..230 z {z}
    box x 300..420 y 370..600 z {z}
    room heated Lab
    box x 440..800 y 0..600 z {z}

    """
}

pub const roof = "cover x 0..800 y 0..600 z 310\n"

// The box of the last `u` line stops a centimeter short of the end of the lab's window.
pub const unfinished = """
  thickness 30
  ground -15
  temperature heated 20
  temperature outdoors -5
  temperature soil 10
  u walls outdoors 1.5
  u ceiling outdoors 1.2
  u floor soil 0.7
  u windows outdoors 4.8 x 0..719 y 0..400 z 0..250
  room heated Office
  box x 0..500 y 0..400 z 0..250
  window x 100..300 y 0 z 100..200
  room heated Lab
  box x 520..900 y 0..400 z 0..250
  window x 620..720 y 0 z 100..200
  """
