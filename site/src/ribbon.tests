import ./rooms { usual_ways }

fn rung(x: Int, partner_y: Int, is_joined: Bool = true) -> Rung {
  Rung { leader: Point { x, y: 0 }, partner: Point { x, y: partner_y }, is_joined }
}

test "a swatch has both trails, with laces spaced along them" {
  swatch = weave([rung(0, 400), rung(30, 400), rung(60, 400), rung(120, 500)], none)
  expect swatch.leader_trail == "M0,0 30,0 60,0 120,0"
  expect swatch.partner_trail == "M0,400 30,400 60,400 120,500"
  expect swatch.laces == "M60,0 60,400M120,0 120,500"
}

test "the ribbon shows its back once the partner has crossed over" {
  swatch = weave([rung(0, 400), rung(100, 0), rung(200, -400)], none)
  expect swatch.front == "M0,0 100,0 100,0 0,400"
  expect swatch.back == "M100,0 200,0 200,-400 100,0"
}

test "released hands leave no laces and no ribbon" {
  swatch = weave([rung(0, 400), rung(900, 400, is_joined: false)], none)
  expect swatch.leader_trail == "M0,0 900,0"
  expect (swatch.laces, swatch.front, swatch.back) == ("", "", "")
}

test "pens that don't move leave a dot each" {
  var ribbon = Ribbon()
  ribbon.record(Dance(usual_ways, Point { x: 1000, y: 2200 }))
  ribbon.let_dry()
  trails = ribbon.dry.map(swatch => "{swatch.leader_trail} and {swatch.partner_trail}")
  expect trails == ["M1000,2200 1000,2200 and M1000,2680 1000,2680"]
}

test "each figure gets a swatch, which starts where the last one ended" {
  var ribbon = Ribbon(), now = Dance(usual_ways, Point { x: 1000, y: 2200 })
  for tick in 1..=110 {
    now.tick(Point { x: 1000 + 40 * tick, y: 2200 }, true)
    ribbon.record(now)
  }

  ribbon.let_dry()
  expect ribbon.figures == [:side_step, :side_step]
  expect ribbon.dry.map(swatch => swatch.figure) == [none, :side_step, :side_step]
  expect ribbon.dry[0].leader_trail.ends_with(" 2280,2200")
  expect ribbon.dry[1].leader_trail.starts_with("M2280,2200 ")
  expect ribbon.dry[1].leader_trail.ends_with(" 4840,2200")
}

test "a ribbon isn't joined up across the bench when a new dance begins on its far side" {
  var ribbon = Ribbon()
  for (x, y) in [(2700, 2700), (2750, 2700), (2700, 4200), (2750, 4200)] {
    ribbon.record(Dance(usual_ways, Point { x, y }))
  }

  ribbon.let_dry()
  trails = ribbon.dry.map(swatch => swatch.partner_trail)
  expect trails == ["M2700,3180 2750,3180", "M2700,4680 2750,4680"]
}
