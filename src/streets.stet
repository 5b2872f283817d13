// The town between the cafe and the sea. town.stet says what the marks stand for.
import ./town { Street, Town }

pub fn seaside_town() -> Town {
  Town.new([terrace(), crossing(), square(), alley(), steps(), beach()])
}

fn terrace() -> Street {
  Street {
    name: "The Cafe Terrace",
    advice: "Shift the seat away from a leg until its card says it holds. Then press that leg's key to lift it, and again to place it.",
    plan: """
      ############
      #**......**.
      #...........
      #...........
      #..TTT......
      #..TTT......
      #..TTT......
      #...........
      #...........
      #**......**.
      ############
      kkkkkkkkkkkk
      """,
  }
}

fn crossing() -> Street {
  Street {
    name: "Market Road",
    advice: "A curb tilts the seat, and the cat slides to the low side. The arrows aim a lifted foot, so keep it out of the gutter.",
    plan: """
      ##########
      cv_____vc.
      cv_____vc.
      c:+____vc.
      c:+____vc.
      cv_____vc.
      cv____+:c.
      cv____+:c.
      cv_____vc.
      cv_____vc.
      ##########
      kiiiiiiikk
      """,
  }
}

fn square() -> Street {
  Street {
    name: "Fountain Square",
    advice: "Only the cobbles hold a foot, and the high ones tilt the seat. Find a way around the fountain.",
    plan: """
      ################
      oo,oOo,oo,oOo,oo
      o,ooo,oOoo,oo,Oo
      oOo,ooo,oOo,ooo,
      ,ooOo,cccc,oO,oo
      oo,ooc~~~~co,ooo
      o,Oo,c~~~~c,ooOo
      ooo,oc~~~~coo,oo
      O,ooo,cccc,oOo,o
      oo,Ooo,ooO,oo,oo
      ################
      kkkkkkkkkkkkkkkk
      """,
  }
}

fn alley() -> Street {
  Street {
    name: "Bakery Alley",
    advice: "The bakery's grating has few bars. Bring the seat up to the wall and press E to lean on it.",
    plan: """
      ##############
      ...###########
      ...###########
      ....:::::::...
      ....+++++++...
      ....:::+:::...
      ....:::::::...
      ...*:::::::*..
      ...###########
      ...###########
      ##############
      kkkkkkkkkkkkkk
      """,
  }
}

fn steps() -> Street {
  Street {
    name: "Harbor Steps",
    advice: "Feet can't be more than two stairs apart. Press R to hook the railing, and again when you need a fresh hold.",
    plan: """
      ############
      ############
      ############
      .***********
      .==*******==
      .===========
      .====**=*===
      .-----------
      #~~~~~~~~~~~
      #~~~~~~~~~~~
      ############
      kiiggeeccaa8
      """,
  }
}

fn beach() -> Street {
  Street {
    name: "The Beach",
    advice: "You can hear it now. Put one foot in the surf.",
    plan: """
      ssssssw~~~~~~~~~
      sssssww~~~~~~~~~
      sssssw~~~~~~~~~~
      sssssww~~~~~~~~~
      ssssssw~~~~~~~~~
      ssssssww~~~~~~~~
      ssssssw~~~~~~~~~
      sssssww~~~~~~~~~
      ~ssssw~~~~~~~~~~
      ~~ssww~~~~~~~~~~
      ~~~www~~~~~~~~~~
      7777666666666666
      """,
  }
}
