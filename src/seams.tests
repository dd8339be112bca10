import ./sketch

fn cuts_for(drawing: Str) -> List<Size>? {
  var rng = random.new(1)
  choose(sketch.read(drawing).net, edit rng)
}

test cuts_for {
  "Pm----d1"                  => [0]
  "Pm####o-----o#####d1"      => [1]     // The thinnest cord will do.
  "Pm----w2####d1"            => [1]     // Unless it leaves too much weight.
  "Pm####d1w2--o-----d2####P" => [0, 3]  // The weak dove stays with the strong one.
  "Pm----d1w2"                => none
}
