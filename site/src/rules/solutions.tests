// A three-star game for each wall of the tour. They were found by a random search, and a change to
// the shape of walls or splashes needs new ones.
import ./aim { Aim }
import ./color { Color }
import ./point { Point }

// Each word is a throw: its color, its target, and then its sweep if it has one.
const games: List<Text> = [
  """
    green,510,170,170,210 yellow,340,340,200,-120 red,440,310 blue,20,60,90,-50
    """,
  """
    red,490,210,180,-40 yellow,200,470,-70,-240 blue,610,190,30,20 green,110,370,110,130
    green,750,320
    """,
  """
    green,480,240,-260,-50 red,170,270 blue,430,390,20,-170 blue,50,390 yellow,340,180 red,740,380
    yellow,780,60
    """,
  """
    red,130,130,90,50 green,650,240,-200,50 yellow,620,80,-130,240 blue,170,130 blue,590,260
    yellow,40,310 yellow,790,350,-120,-40
    """,
  """
    blue,550,280,-200,-100 green,140,200,210,60 red,570,460,50,-260 yellow,200,390 red,20,240
    yellow,620,320,-210,-130 green,800,40 blue,800,310 red,400,20
    """,
  """
    green,640,110,-180,160 yellow,110,270 yellow,690,230,-140,-180 blue,460,250,-80,-210
    red,810,180 red,290,160 blue,820,450 green,240,50,40,50 blue,140,150,20,230
    yellow,230,380,0,80
    """,
  """
    yellow,270,380,-10,-170 green,740,150 blue,490,470,-60,-240 blue,550,20 yellow,510,350,130,-90
    red,350,120,-90,220 green,280,100 blue,160,20 blue,70,470 red,570,250,30,140 red,90,100
    red,750,130 yellow,650,10
    """,
  """
    red,230,270,200,130 yellow,450,170,-180,-80 blue,230,220,180,-170 green,670,340,-40,-220
    red,620,150,160,30 blue,600,130,170,130 blue,390,450 green,300,290 blue,30,410 red,530,110
    green,130,80 blue,70,20
    """,
  """
    green,340,150,270,70 red,740,270,-150,-50 yellow,90,140,150,140 red,130,190 green,710,330
    green,30,130,130,100 blue,430,220 yellow,700,300 blue,740,110,-110,220 red,430,370,-70,130
    green,140,470 yellow,460,10 green,480,310 blue,190,290,40,-210 yellow,240,170
    """,
  """
    green,460,350,220,-120 yellow,150,260,190,60 green,190,260 blue,400,140 red,800,280,-20,190
    yellow,810,400 yellow,540,340 red,260,310,160,-220 blue,190,210 yellow,210,220,130,-10
    red,70,60 green,210,60 blue,780,10 yellow,710,20,-160,-20 blue,60,470,10,30
    """,
  """
    blue,410,190,-180,-80 yellow,510,410,120,-120 yellow,100,330 green,240,400,-50,-100
    green,600,270,190,180 green,440,10,110,70 red,170,350,10,-60 red,730,340 green,270,60
    blue,10,320 red,10,120 blue,820,90 red,750,20 yellow,510,20 red,360,130 yellow,320,90
    red,560,450,-190,10 blue,510,450,-70,40
    """,
  """
    green,690,190,-160,220 yellow,290,130,190,50 blue,160,310,-110,-200 red,360,340,70,-240
    red,750,270 blue,570,360 blue,700,20 red,120,180 green,460,40 yellow,820,280 yellow,180,440
    green,60,320,170,-210 blue,90,440 yellow,710,30 blue,440,130 green,250,380,80,40 blue,300,410
    yellow,660,420,10,-70 red,620,390 yellow,100,470,110,-90 yellow,340,30,20,120
    red,230,120,240,-30 blue,110,90 yellow,60,10
    """,
]

pub fn for_wall(number: Int) -> List<(Color, Aim)> {
  games[number - 1].words().list().map(word => read_throw(word) else panic("that isn't a throw"))
}

fn read_throw(word: Str) -> (Color, Aim)? {
  parts = word.split(',').list()
  color = try Color.from_name(parts[0])
  match parts[1..].filter_map(part => part.to_float()) {
    [x, y] => (color, Aim(Point(x, y)))
    [x, y, across, down] => (color, Aim(Point(x, y), sweep: Point(across, down)))
    else => none
  }
}
