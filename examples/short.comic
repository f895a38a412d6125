page 600 400
patch "sky" 0 0 600 400 #9fd3f0
patch "balloon" 40 30 240 120 #ffffff
lettering "대사 1" 60 40 200 100
patch "roof" 0 340 600 60 #7a8499
lettering "쿵" 80 180 400 150
patch "Mina" 290 220 80 120 #d9534f
