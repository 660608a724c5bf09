// The six naves, as the sheets of a set of drawings.
import ./geometry { Point, Rect, Wall }
import ./nave { Annex, Hazard, Hush, Nave, Obstacle }
import ./noises { Cue, Noise }
import ./seating { read_chart }
import ./sound { Ms }

pub type Sheet = chapel | parish | abbey | minster | basilica | cathedral

pub fn Sheet.number(self) -> Int { Int(self) + 1 }

pub fn Sheet.next(self) -> Sheet? { Sheet.all.get(Int(self) + 1) }

pub fn Sheet.nave(self) -> Nave {
  match self {
    :chapel => chapel()
    :parish => parish()
    :abbey => abbey()
    :minster => minster()
    :basilica => basilica()
    :cathedral => cathedral()
  }
}

// The hush is every moment from 44 s until 60 s on the last sheet, and no other.
pub proof fn the_hush_keeps_its_times(sheet: Sheet, now: Ms) {
  claim if sheet.nave() returns nave {
    nave.is_hushed(now) == (sheet == :cathedral and 44_000 <= now < 60_000)
  }
}

fn chapel() -> Nave {
  Nave {
    title: "The Chapel of St Swithin",
    brief: "Your squeak is a thin ring, and a cough is a broad band. Lead your shot, so that both get to an ear together. To start you off, the lead lines turn green when it's time to let go.",
    seating: read_chart("""
      ...........
      .o.........
      .o.........
      ===========
      ..........o
      ..........o
      ..........o
      """),
    cues: repeated(:cough, Point(720, -460), first: 2200, period: 4400, until: 60_000)
      + repeated(:bell, Point(-130, 290), first: 8400, period: 13_200, until: 60_000),
    vows_at: 60_000,
    annexes: [annex("vestry", 620, -560, 1060, -410), annex("tower", -230, 170, -30, 410)],
  }
}

fn parish() -> Nave {
  Nave {
    title: "St Osyth-in-the-Marsh",
    brief: "Long strides squeak farther, and every sound fades as it spreads. Save your lunges for the bell. The heating grate has to be cleared in one.",
    seating: read_chart("""
      .o...o...o...
      .o...o...o...
      .o...o...o...
      =============
      ...o.......o.
      ...o..o....oo
      ...o..o....oo
      """),
    cues: repeated(:bell, Point(-130, -290), first: 2200, period: 10_000, until: 80_000)
      + repeated(:hymnbook, Point(1140, -255), first: 4000, period: 10_000, until: 80_000)
      + repeated(:cough, Point(950, 255), first: 8000, period: 5000, until: 80_000),
    vows_at: 80_000,
    east_end: :square,
    annexes: [annex("tower", -230, -410, -30, -170), annex("vestry", 1400, 410, 1800, 560)],
    obstacles: [across(:grate, 830, 920)],
  }
}

fn abbey() -> Nave {
  Nave {
    title: "Much Dripping Abbey",
    brief: "An aunt can hear a squeak even after its ring has faded to dots. Each one that it reaches has to be covered, at the moment when it reaches her.",
    seating: read_chart("""
      .o.o...o  .o..o
      .o.M...o  .o..H
      ...o....  .....
      ===============
      .......o  ....o
      .o..o..A  ..o.o
      .o..o..o  ..o.o
      """),
    cues: repeated(:organ, Point(1190, 460), first: 2200, period: 6500, until: 85_000)
      + repeated(:sneeze, Point(475, -255), first: 3000, period: 6500, until: 85_000)
      + repeated(:baby, Point(1425, -255), first: 7000, period: 6500, until: 85_000)
      + repeated(:bell, Point(-130, -290), first: 5500, period: 13_000, until: 85_000),
    vows_at: 85_000,
    annexes: [
      annex("tower", -230, -410, -30, -170),
      annex("organ loft", 1010, 410, 1370, 570),
      annex("chapter house", 1010, -570, 1370, -410),
    ],
    obstacles: [
      Obstacle { hazard: :tomb, floor: Rect { west: 1090, north: -40, east: 1290, south: 40 } },
    ],
  }
}

fn minster() -> Nave {
  Nave {
    title: "Sodbury Minster",
    brief: "Polished marble throws every sound back, once. A thud gives you a second chance off the wall, and your squeak gives an aunt a second chance too.",
    seating: read_chart("""
      o.P...o..o..M...
      o.o...o..o..o...
      ================
      ...o...o..o...oo
      ...o...W..o...oo
      """),
    cues: repeated(:hymnbook, Point(475, 195), first: 2200, period: 5500, until: 85_000)
      + repeated(:cough, Point(1235, -135), first: 4500, period: 5500, until: 85_000)
      + repeated(:baby, Point(1805, 195), first: 9000, period: 8000, until: 85_000)
      + repeated(:bell, Point(-130, 250), first: 10_000, period: 17_000, until: 85_000),
    vows_at: 85_000,
    east_end: :square,
    annexes: [annex("tower", -230, 140, -30, 350), annex("cloister", 1100, 350, 2000, 490)],
    walls: [along(-320, 300, 1800)],
    obstacles: [
      Obstacle { hazard: :dog, floor: Rect { west: 1180, north: -10, east: 1290, south: 90 } },
    ],
  }
}

fn basilica() -> Nave {
  Nave {
    title: "The Basilica of All Aunts",
    brief: "Both families have brought their aunts, and seated them between two marble walls. Short steps keep your echoes short. Wait for two bands to join.",
    seating: read_chart("""
      .o.o..o..oo...o.
      .o.A..o...H...o.
      ...o..o...o.....
      ================
      o...o..o.......o
      o...M..o...P..Wo
      o...o..o...o..oo
      """),
    cues: repeated(:door, Point(0, 0), first: 2200, period: 9000, until: 85_000)
      + repeated(:baby, Point(1045, 255), first: 5000, period: 9000, until: 85_000)
      + repeated(:sneeze, Point(1235, -255), first: 8500, period: 7000, until: 85_000)
      + repeated(:organ, Point(1900, -460), first: 12_000, period: 11_000, until: 85_000),
    vows_at: 85_000,
    annexes: [annex("organ loft", 1700, -570, 2040, -410), annex("baptistery", 60, 410, 400, 570)],
    walls: [along(-380, 350, 1500), along(380, 550, 1850)],
    obstacles: [across(:grate, 1000, 1070)],
  }
}

fn cathedral() -> Nave {
  Nave {
    title: "The Cathedral of the Long Pause",
    brief: "Ahead lies the long hush when objections are invited. Any squeak that's noticed in it will be taken for one. The groom has had nothing to eat.",
    seating: read_chart("""
      o...o..o..  .o..oo
      o...o..o..  .o..oo
      o...M..o..  .H....
      ....o..o..  ......
      ==================
      ..o.......  o....o
      ..o..o..A.  o..W.o
      ..o..o..o.  o..o.o
      ..o..o..o.  o..o.o
      """),
    cues: repeated(:bell, Point(-130, -340), first: 2200, period: 12_000, until: 28_000)
      + repeated(:cough, Point(855, 195), first: 6000, period: 6000, until: 37_000)
      + repeated(:hymnbook, Point(1140, -255), first: 9000, period: 7000, until: 31_000)
      + repeated(:organ, Point(1380, 520), first: 13_000, period: 10_000, until: 34_000)
      + repeated(:stomach, Point(2280, 45), first: 47_000, period: 6000, until: 54_000)
      + repeated(:organ, Point(1380, 520), first: 60_000, period: 8000, until: 120_000)
      + repeated(:baby, Point(1900, -255), first: 64_000, period: 6500, until: 120_000)
      + repeated(:cough, Point(855, 195), first: 66_000, period: 9000, until: 120_000),
    hush: Hush { from: 44_000, until: 60_000 },
    vows_at: 120_000,
    annexes: [
      annex("tower", -230, -470, -30, -220),
      annex("gift shop", -230, 220, -30, 470),
      annex("organ loft", 1180, 470, 1580, 620),
      annex("treasury", 1180, -620, 1580, -470),
    ],
    walls: [along(-440, 400, 1150), along(440, 1600, 2200)],
    obstacles: [
      across(:grate, 640, 720),
      Obstacle { hazard: :tomb, floor: Rect { west: 1280, north: -40, east: 1480, south: 40 } },
    ],
  }
}

fn repeated(noise: Noise, place: Point, first: Int, period: Int, until: Int) -> List<Cue> {
  List.filled_by((until - first).ceil_div(period), i => Cue {
    noise,
    place,
    at: first + i * period,
  })
}

fn annex(name: Str, west: Int, north: Int, east: Int, south: Int) -> Annex {
  Annex { name, floor: Rect { west, north, east, south } }
}

fn along(y: Int, west: Int, east: Int) -> Wall { Wall { from: Point(west, y), to: Point(east, y) } }

fn across(hazard: Hazard, west: Int, east: Int) -> Obstacle {
  edge = seating.aisle_half_width
  Obstacle { hazard, floor: Rect { west, north: -edge, east, south: edge } }
}
