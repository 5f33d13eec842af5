# One office on a winter's day, and four jobs that would keep it warmer.
thickness 30
ground -15

temperature heated 20
temperature outdoors -5
temperature soil 10

u walls outdoors 1.5
u ceiling outdoors 1.2
u floor soil 0.7
u windows outdoors 4.8

room heated Office
  box x 0..500 y 0..400 z 0..250
  window x 100..300 y 0 z 100..200

upgrade windows outdoors 1.4 price 500 Double glazing
upgrade walls outdoors 0.25 x 0..500 y 400..430 z 0..250 price 120 North cladding
upgrade ceiling outdoors 0.2 price 60 New roof
upgrade walls outdoors 0.5 price 20 Cavity fill
