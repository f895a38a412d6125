// Two panels of an episode. Each patch and lettering is X Y WIDTH HEIGHT, from the top left.
page 800 1400

patch "paper" 0 0 800 1400 #fffdf7

group "panel 1" mask { patch 40 40 720 600 #000000 } {
  patch "sky" 0 0 800 700 #9fd3f0
  patch "tower" 520 180 300 520 #7a8499
  group "Mina" {
    patch 180 380 140 300 #d9534f
    patch 200 280 100 100 #f5cba7
    patch "Mina's shadow" 270 280 50 400 #8080c0 multiply opacity 40%
  }
  patch "balloon 1" 80 80 300 140 #ffffff
  lettering "대사 1" 100 100 260 100
  patch "railing" 0 560 800 20 #333333
}

group "panel 2" mask { patch 40 720 720 600 #000000 } {
  patch "night" 0 700 800 700 #4a5590
  patch "balloon 2" 440 760 280 120 #ffffff opacity 9/10
  lettering "대사 2" 460 780 240 80
  // The sound runs off the panel's edge, and Mina stands in front of it.
  lettering "쿵" 0 1000 500 260 multiply
  patch "Mina from behind" 300 1050 160 350 #d9534f
}

// This darkens the lettering too, so it can't go below it.
patch "dusk" 0 0 800 660 #ffd9b3 multiply opacity 1/3
