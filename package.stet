stet 56 sha384:658c0ceddce032c2ec93ad0d6c2df790ca35b82e3f3ce2910de0543e517042ed50e513aa28f6096ac7d51be6bb79e9c1

// The sites that the page may load from or send to. It checks each address against this as it runs (stet doc NEEDS, Pages).
limits site
  may connect to self

  // Stars come only from cuts on the bench, and a ticket is deleted only where the shop has asked.
  only site/src/shop may use site/src/progress/own_layouts.keep
  only site/src/shop may use site/src/progress/own_layouts.keep_on_a_leaf
  only site/src/shop may use site/src/progress/tickets.delete

  // An edit goes through the shop, which brings the benches up to date.
  only site/src/shop may use site/src/progress/tickets.amend

  // These are only steps of an edit or a deletion.
  only site/src/progress/tickets may use site/src/progress/own_layouts.gather_leaves
  only site/src/progress/tickets may use site/src/progress/own_layouts.forget
  only site/src/progress/tickets may use site/src/progress/friends_cuts.forget
  only site/src/progress/tickets may use site/src/progress/unfinished_cuts.forget

ui site/
