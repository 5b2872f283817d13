// The town between the cafe and the sea. town.stet says what the marks stand for.
import ./town { Street, Town }

pub fn seaside_town() -> Town {
  Town.new([terrace(), crossing(), square(), alley(), steps(), beach()])
}

fn terrace() -> Street {
  Street {
    name: "The Cafe Terrace",
    advice: "The sea is to the east. Shift the seat with the arrows until a leg's card says it holds. Press that leg's key to lift it, and again to place it.",
    advice_home: "Nearly there. Get the middle of the seat under the checked tablecloth, with all four feet down.",
    plan: """
      ############
      #**......**.
      #...........
      #...........
      #..TTT......
      #..TTT......
      #..TTT......
      #...........
      #...........
      #**......**.
      ############
      kkkkkkkkkkkk
      """,
  }
}

fn crossing() -> Street {
  Street {
    name: "Market Road",
    advice: "A curb tilts the seat, and the cat slides to the low side. The arrows aim a lifted foot, so keep it out of the gutter.",
    advice_home: "The milk van will be along soon. Down one curb and up the other, and mind the drains.",
    plan: """
      ##########
      cv_____vc.
      cv_____vc.
      c:+____vc.
      c:+____vc.
      cv_____vc.
      cv____+:c.
      cv____+:c.
      cv_____vc.
      cv_____vc.
      ##########
      kiiiiiiikk
      """,
  }
}

fn square() -> Street {
  Street {
    name: "Fountain Square",
    advice: "Only the cobbles hold a foot, and the high ones tilt the seat. Find a way around the fountain.",
    advice_home: "The fountain seems smaller now. Short steps keep every leg free.",
    plan: """
      ################
      oo,oOo,oo,oOo,oo
      o,ooo,oOoo,oo,Oo
      oOo,ooo,oOo,ooo,
      ,ooOo,cccc,oO,oo
      oo,ooc~~~~co,ooo
      o,Oo,c~~~~c,ooOo
      ooo,oc~~~~coo,oo
      O,ooo,cccc,oOo,o
      oo,Ooo,ooO,oo,oo
      ################
      kkkkkkkkkkkkkkkk
      """,
  }
}

fn alley() -> Street {
  Street {
    name: "Bakery Alley",
    advice: "The bakery's grating has few bars. Bring the seat up to the wall and press E to lean on it.",
    advice_home: "It smells of bread, so morning can't be far off. Press E to lean on the wall again.",
    plan: """
      ##############
      ...###########
      ...###########
      ....:::::::...
      ....+++++++...
      ....:::+:::...
      ....:::::::...
      ...*:::::::*..
      ...###########
      ...###########
      ##############
      kkkkkkkkkkkkkk
      """,
  }
}

fn steps() -> Street {
  Street {
    name: "Harbor Steps",
    advice: "Feet can't be more than two stairs apart. R hooks the railing. For a fresh hold further on, press R to let go, and R again.",
    advice_home: "Going up, the cat lies at the back, over the legs that have to follow. Press R to hook the railing.",
    plan: """
      ############
      ############
      ############
      .***********
      .==*******==
      .===========
      .====**=*===
      .-----------
      #~~~~~~~~~~~
      #~~~~~~~~~~~
      ############
      kiiggeeccaa8
      """,
  }
}

fn beach() -> Street {
  Street {
    name: "The Beach",
    advice: "You can hear it now. Put one foot in the surf.",
    advice_home: "Sand in every joint, and worth it. The steps are to the west.",
    plan: """
      ssssssw~~~~~~~~~
      sssssww~~~~~~~~~
      sssssw~~~~~~~~~~
      sssssww~~~~~~~~~
      ssssssw~~~~~~~~~
      ssssssww~~~~~~~~
      ssssssw~~~~~~~~~
      sssssww~~~~~~~~~
      ~ssssw~~~~~~~~~~
      ~~ssww~~~~~~~~~~
      ~~~www~~~~~~~~~~
      7777666666666666
      """,
  }
}
