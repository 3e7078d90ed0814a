import shading { vec2 }

fn fen_marches_on_fell(fen: Int, fell: Int) -> Text {
  change = Patches { pack: fen, rival: fell }.since(Patches { pack: 40, rival: 50 })
  Entry {
    time: 0,
    began: 0,
    pack: 12,
    mark: 0,
    at: vec2(0, 0),
    event: :dispute(11, change, false),
  }.text()
}

test fen_marches_on_fell {
  45, 45 => "Fen got the better of Fell"
  45, 46 => "Fen and Fell drew"
  60, 70 => "Fen and Fell drew"
  40, 59 => "Fen and Fell drew"
  40, 60 => "Fen came off worse against Fell"
}

test area_text {
  14  => "+126"
  0   => "0"
  -4  => "−36"
  120 => "+1,080"
}

test time_text {
  0      => "0:00"
  599    => "0:59"
  1259   => "2:05"
  36_000 => "60:00"
}
