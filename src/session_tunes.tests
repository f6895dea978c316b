// Traditional tunes for the tests, in ordinary session settings, and their two commonest meters.
import ./meter { Meter, Signature }
import ./tune { Tune }

pub const reel = Meter { signature: Signature { count: 4, value: :quarter }, unit: :eighth }
pub const jig = Meter { signature: Signature { count: 6, value: :eighth }, unit: :eighth }

pub const kesh = Tune {
  title: "The Kesh",
  key: "G",
  meter: "6/8",
  notes: """
    |:G3 GAB|A3 ABd|edd gdd|edB dBA|GAG GAB|ABA ABd|edd gdd|BAF G3:|
    |:BAB dBd|ege dBA|BAB dBG|ABA AGA|BAB dBd|ege dBd|gfg aga|bgf g3:|
    """,
}

// Another player's setting, a tone higher, with a lead-in, ornaments and some notes of her own.
pub const kesh_in_a = Tune {
  title: "Mary's Jig",
  key: "A",
  meter: "6/8",
  notes: """
    E|:A\{B}AA ABc|~B3 Bce|fee aee|fec BcB|A3 ABc|BcB Bce|fga aee|cAG A2E:|
    |:c3 ece|faf ecA|c2c ecA|BcB BAB|ABc ece|faf ece|a3 bab|c'ag a2:|
    """,
}

pub const soldiers_joy = Tune {
  title: "Soldier's Joy",
  notes: """
    |:FG|AFDF AFDF|A2d2 d2cB|AFDF AFDF|G2E2 E2FG|AFDF AFDF|A2d2 d2eg|fafd egec|d2d2 d2:|
    |:de|fefg a2gf|edef g2ag|fefg a2gf|edcB A2de|fefg a2gf|edef g2ag|fafd egec|d2d2 d2:|
    """,
}

pub const cooleys = Tune {
  title: "Cooley's",
  key: "Edor",
  notes: """
    |:D2|EBBA B2EB|B2AB dBAG|FDAD BDAD|FDAD dAFD|EBBA B2EB|B2AB defg|afec dBAF|DEFD E2:|
    |:gf|eBB2 efge|eBB2 gedB|A2FA DAFA|A2FA defg|eBB2 eBgB|eBB2 defg|afec dBAF|DEFD E2:|
    """,
}

pub const morrisons = Tune {
  title: "Morrison's",
  key: "Edor",
  meter: "6/8",
  notes: """
    |:E3 B3|EBE AFD|EDE B3|dcB AFD|E3 B3|EBE AFD|G3 FGA|dAG FED:|
    Bee fee|aee fee|Bee fee|a2g fed|Bee fee|aee fee|gfe d2A|BAG FGA|]
    """,
}

pub const all: List<Tune> = [
  kesh,
  soldiers_joy,
  cooleys,
  Tune {
    title: "Drowsy Maggie",
    key: "Edor",
    notes: """
      |:E2BE dEBE|E2BE AFDF|E2BE dEBE|BABc dAFD:|
      d2fd c2ec|defg afge|d2fd c2ec|BABc dAFA|d2fd c2ec|defg afge|afge fdec|BABc dAFD|]
      """,
  },
  Tune {
    title: "The Silver Spear",
    notes: """
      A|:FA(3AAA BAFA|dfed BddA|FA(3AAA BAFA|dfed (3BdB AG|FA(3AAA BAFA|dfed Bdef|gage fgfe|1 dfed B2AG:|2 dfed B2Ad||
      |:fa(3aaa bafa|gfed Bdde|fa(3aaa bafa|gfed (3BdB Ad|fa(3aaa bafa|gfed Bdef|gage fgfe|dfed B2Ad:|
      """,
  },
  morrisons,
  Tune {
    title: "The Swallowtail",
    key: "Edor",
    meter: "6/8",
    notes: """
      |:F|GEE BEE|GEG BAG|FDD ADD|dcd AGF|GEE BEE|GEG B2c|dcd AGF|GEE E2:|
      |:B|Bcd e2f|e2f edB|Bcd e2f|edB d2B|Bcd e2f|e2f edB|dcd AGF|GEE E2:|
      """,
  },
  Tune {
    title: "The Irish Washerwoman",
    key: "G",
    meter: "6/8",
    notes: """
      |:d/c/|BGG DGG|BGB dcB|cAA EAA|cAc edc|BGG DGG|BGB dcB|cBc Adc|BGG G2:|
      |:g|gdg gdg|gdg bag|fdf fdf|fdf agf|egg dgg|cgg Bgg|cBc Adc|BGG G2:|
      """,
  },
  Tune {
    title: "The Butterfly",
    key: "Em",
    meter: "9/8",
    notes: """
      |:B2E G2E F3|B2E G2E FED|B2E G2E F3|B2d d2B AFD:|
      |:B2d e2f g3|B2d g2e dBA|B2d e2f g2a|b2a g2e dBA:|
      """,
  },
  Tune {
    title: "The Boys of Bluehill",
    notes: """
      |:F>A|B>AF>A D2F>A|B>A(3Bcd e2d>e|f>aa>f e>gf>e|d>fe>d B2d>B|B>AF>A D2F>A|B>A(3Bcd e2d>e|f>aa>f e>gf>e|d2f2 d2:|
      |:f>g|a>fd>f a2g>f|e>fg>a b2a>g|f>aa>f e>gf>e|d>fe>d B2d>B|B>AF>A D2F>A|B>A(3Bcd e2d>e|f>aa>f e>gf>e|d2f2 d2:|
      """,
  },
  Tune {
    title: "Egan's Polka",
    meter: "2/4",
    notes: """
      |:fA BA|fA BA|d2 e>f|ed BA|fA BA|fA BA|d2 e>f|ed d2:|
      |:fa f>e|ed BA|d2 e>f|ed BA|fa f>e|ed BA|d2 e>f|ed d2:|
      """,
  },
  Tune {
    title: "Miss McLeod's",
    key: "G",
    notes: """
      |:G2BG dGBG|B2BA BcBA|G2BG dGBG|A2AG AcBA|G2BG dGBG|B2BA B2d2|e2ef edef|gedB AcBA:|
      |:G2gf edeg|B2BA BcBA|G2gf edeg|a2ag aeef|g2gf edeg|BcBA B2d2|edef edef|gedB AcBA:|
      """,
  },
]

// Each of its lines twice over, in place of repeat signs.
pub fn written_out(tune: Tune) -> Tune {
  parts =
    tune.notes.lines().map(line => Text(line.trim_prefix("|:").trim_suffix(":|").trim_suffix("|]")))
  Tune { ..tune, notes: parts.map(once => "{once}||{once}").join("||\n") + "|]" }
}

// Four bars of Soldier's Joy in three settings, and four of another tune.
pub const joy_in_d = Tune { title: "Joy", notes: "FG|AFDF AFDF|A2d2 d2cB|AFDF AFDF|G2E2 E2|]" }
pub const joy_altered = Tune { title: "Joy", notes: "FG|AFDF AFDF|A2d2 d2cB|AFDF AFDF|F2D2 D2|]" }

pub const joy_in_g = Tune {
  title: "Joy",
  key: "G",
  notes: "Bc|dBGB dBGB|d2g2 g2fe|dBGB dBGB|c2A2 A2|]",
}

pub const stranger = Tune {
  title: "Cooley's",
  key: "Edor",
  notes: "EBBA B2EB|B2AB dBAG|FDAD BDAD|FDAD dAFD|]",
}

// A book with a good tune, a faulty one, one with no key and one with no meter.
pub const mixed_book = """
  My tunes

  X:1
  T:First
  R:reel
  M:4/4
  L:1/8
  K: Dmaj % as I play it
  FG|"D"AFDF AFDF|A2d2 !trill!d2cB|\\
  AFDF AFDF|"Em"G2E2 TE2|]

  X:2
  M:2/4
  K:G
  G8|A7|]
  X:3
  T:Words only

  X:4
  T:Air
  M:none
  K:G
  G2AB c4|

  """
