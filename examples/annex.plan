# Three rooms under an attic, on a site that rises to the north.
# Nobody has listed the shaft between the office and the store.
thickness 30
ground -15
ground 100 x -500..1500 y 720..1500

room heated Lab
  box x 0..900 y 0..380 z 0..280
  window x 100..300 y 0 z 90..210
  window x 600..800 y 0 z 90..210

room heated Office
  box x 0..380 y 400..700 z 0..280
  box x 380..500 y 520..700 z 0..280
  window x 100..200 y 400 z 100..200

room unheated Store
  box x 520..900 y 400..700 z 0..280

room unheated Attic
  box x 0..900 y 0..700 z 305..450
