# A heated office with one window, and an unheated store behind a 20 cm wall.
thickness 30
ground -15

room heated Office
  box x 0..500 y 0..400 z 0..250
  window x 100..300 y 0 z 100..200

room unheated Store
  box x 520..720 y 0..400 z 0..250
